# Notes Along the Lighting Cues

This is an HTTP service for a theater company. It follows a proposed lighting change through later
cues, and tells everyone whose scene would inherit it.

In a cue list, a light keeps its level until a later cue changes it, so a fix in one scene can spoil
another. Staff follow scenes or lights, and a designer posts a note that proposes new levels in a
cue. Each follower whose levels would differ then has a notice in their inbox, with their own before
and after. Those followers are the note's audience.

Objections are threaded under the note, beside its restores, which are the levels that would confine
it to its scene. Once the note is applied, its audience keeps a notice of what it did until they mark
that as read.

A designer can also edit the cues directly. An edit is inserting a cue, cutting one, changing what
one sets, or moving one past another. A moved cue takes its notes with it, even open ones, and lights
then track in the new order. An edit's followers keep a notice too, and the show's history says who
made each edit or applied each note, and what it did.

## Running it
Build the server, and start it:

    stet build
    tmp/main

It listens on 127.0.0.1:8080 and keeps its data in data/. HOST, PORT and DATA change those, and HOSTS
lists the names that it answers to. Anyone who can reach it can sign up and fill its storage, so keep
it on a network that you trust.

## An example
Ann designs, and Bo follows the hovel scene. Start the server with no data, and run this in another
terminal. It needs curl and Python.

```sh
url=http://127.0.0.1:8080
field() { python3 -c "import json, sys; print(json.load(sys.stdin)['$1'])"; }
join() { curl -s $url/join --json "{\"name\":\"$1\",\"password\":\"a long password\"}" | field token; }
ann_token=$(join ann) bo_token=$(join bo)
ann() { curl -s -w '\n' -H "Authorization: Bearer $ann_token" "$@"; }
bo() { curl -s -w '\n' -H "Authorization: Bearer $bo_token" "$@"; }

show=$url/shows/$(ann $url/shows --json '{"title":"King Lear"}' | field id)
ann -X PUT $show/company/bo --json '{"role":"staff"}'
heath=$(ann $show/scenes --json '{"name":"Heath"}' | field id)
hovel=$(ann $show/scenes --json '{"name":"Hovel"}' | field id)
storm=$(ann $show/cues --json '{"number":1,"scene":"'$heath'","levels":[{"light":12,"level":30}]}' | field id)
shelter=$(ann $show/cues --json '{"number":2,"scene":"'$hovel'"}' | field id)
bo -X PUT $show/follows --json '{"scenes":["'$hovel'"]}'

note=$show/notes/$(ann $show/notes --json '{"cue":"'$storm'","text":"Lear is too dark",
  "levels":[{"light":12,"level":70}]}' | field id)
bo $show/inbox               # in cue 2, light 12 would go from 30 to 70
bo $note/thread --json '{"text":"The hovel has to stay dim"}'
ann $note/thread             # Bo's objection, and the restore: light 12 to 30 in cue 2
ann -X POST $note/confine
bo $show/inbox               # empty now
seen=$(ann $note | field version)
ann $note/apply --json '{"version":"'$seen'"}'
bo $show/cues/$shelter/look  # light 12 is still at 30

ann -X PATCH $show/cues/$shelter --json '{"levels":[]}'
bo $show/inbox               # Ann's edit: in cue 2, light 12 went from 30 to 70
bo "$show/history?light=12"  # that edit, the note, and the insertion of cue 1
```

## Routes
Bodies are JSON, and `?` marks a field that may be left out. `levels` is a list of `{light, level}`.
`POST /join` and `POST /login` take `{name, password}` and return a bearer `token`, which
`POST /logout` ends. A name can't be an email address. `POST /shows` with `{title}` makes you a new
show's designer, and `GET /shows` lists yours. `GET /healthz` says whether the server is up.

The rest are under `/shows/:show`. Anyone in the company may use them, apart from those marked D,
which are for its designers.

| Route | Body | | What it does |
|-|-|-|-|
| `GET /company` | | | Lists the members |
| `PUT /company/:name` | `role`: `designer` or `staff` | D | Adds a member, or changes their role |
| `DELETE /company/:name` | | D | Removes a member. Anyone may remove themselves |
| `GET /scenes` | | | Lists the scenes |
| `POST /scenes`, `PUT /scenes/:scene` | `name` | D | Adds or renames a scene |
| `GET /cues` | | | Lists the cues in order, with the levels that each sets |
| `GET /cues/:cue/look` | | | The levels on stage in a cue, including those that it inherits |
| `POST /cues` | `number, scene, label?, levels?, is_confined?` | D | Inserts a cue where its number falls |
| `PATCH /cues/:cue` | any of those | D | Edits a cue. `levels` replaces all that it sets, and `number` can't take it past a neighbor |
| `POST /cues/:cue/move` | `number` | D | Moves a cue to where that number falls, past any others |
| `DELETE /cues/:cue` | `is_confined?` | D | Cuts a cue |
| `POST /renumber` | `first, step` | D | Renumbers every cue |
| `GET /follows`, `PUT /follows` | `scenes?, lights?` | | Shows or replaces what you follow |
| `GET /inbox` | | | The open notes that would change a level you follow, and the unread edits and applied notes that did, newest first. Each has your before and after, and a `note` or else an `edit`, which is its history entry |
| `PUT /inbox/:subject` | `version` | | Marks that version of a notice as read, by the id of its `note` or `edit`. That removes it unless the note is open. Any version but its present one changes nothing |
| `POST /notes` | `cue, text, levels, is_confined?` | D | Proposes new levels in a cue |
| `GET /notes` | | | Lists the notes, newest first |
| `GET /notes/:note` | | | A note. An open one has every affected cue, its audience and a `version` |
| `GET /notes/:note/thread` | | | Objections and replies, oldest first, and the restores |
| `POST /notes/:note/thread` | `text, reply_to?` | | Objects, or replies to a post |
| `POST /notes/:note/confine` | | D | Confines the note to its cue's scene |
| `POST /notes/:note/apply` | `version?` | D | Writes it into the cue list, with its restores if it's confined |
| `POST /notes/:note/withdraw` | | D | Closes it, and changes no cue |
| `GET /history` | | | The newest 1,000 edits and applied notes, newest first. `?cue=` and `?light=` keep those that affected that cue, that light, or that light in that cue |
| `GET /history/:entry` | | | An entry, with its `old_levels`, `affected` and `audience` |

An entry has `id`, `kind` (`insert`, `change`, `move`, `cut` or `note`), `author`, `made_at`,
`is_confined`, `note?`, `cue?`, `number` and `old_number?`. Its `cue` is as it is now, and its `number`
is the one that it had then. For a move that's the new one, and `old_number` is the one that it had
just before. With `is_confined`, an edit leaves every level outside its cue's scene as it was. A move
can't be confined.

Shows, cues, notes, inboxes, threads and the history (as `entries`) come in pages. Ask with `?limit=`,
and while a reply has a `next`, pass that as `?from=`, even if its page is short or empty. A write
that repeats an `Idempotency-Key` header isn't done twice. An error is `{error, message}`. Malformed
JSON or an unknown field gets 400, and so does any query parameter on a write to `/shows` or below it.
A write to a show that has no body in the table takes none or `{}`, and so do `apply` and a cut.

To apply only what you've read, send `apply` the note's `version`. If its audience or its changes
differ by then, you get 409 `stale_note`, and nothing happens.

**Once they're written, the restores of a note or an edit are ordinary levels.** They stay in their
cues, so cutting or moving the cue that has one can let the new level through into another scene,
whose followers are told. An empty cue that's inserted ahead of a restore inherits the new level, and
nobody is told, since no level changed. A restore also stops a later note from reaching a scene that
resumes.

**Three things can change a scene in ways that you may not expect:**
- Changing a cue's scene is no edit, so it isn't in the history and nobody is told. If you take a cue
  out of a scene, edit, and put it back, that scene's followers don't hear of its new level, even if
  the edit was confined.
- Cutting a cue tells only those whose levels differ in the cues that remain. So a scene can lose a
  cue, even its only one, with nothing in its followers' inboxes.
- An edit takes no version. `levels` replaces all that a cue sets, so if it's sent from an old reading,
  it can wipe out a restore that was written since. Followers are told, but read the cue again first.

NOTES.md has the limits and the finer rules.

## What's proved, and what's tested
The proofs trust the library's sign-in and store. They're about requests that finish, so a request
can still fail or time out.

**These are proved of every route,** including any that's added later:
- Applying a note gives the cues exactly the levels that it proposes. It writes those levels and the
  restores that are needed, and no other level of that show.
- A note or an edit that's marked as confined leaves every level outside its scene as it was.
- Every edit and applied note gets an entry in the history. The entry has just the levels that differ
  in the cues that remain, with their true before and after.
- With each entry, a notice is stored for exactly the members who followed one of its levels, with
  just the levels that they followed. It never changes, and nobody else can remove it before they
  leave.
- A move changes one cue's number, and nothing else in any cue. Only a move takes a cue past another.
- A note is never removed or put on another cue, and its levels never change.
- Only a show's designers change its cues, and what a show has stored is only read for its company,
  or to check a change. That doesn't cover ids, counts, or what things are looked up by, such as cue
  numbers and the names of those who posted.

**These are proved of what today's routes work out,** whatever is stored:
- An open note shows exactly the levels that would differ, with their true before and after. Its
  audience is exactly the members who follow one of those levels.
- Each notice on a page of your inbox shows just your levels: the ones that an open note would change,
  or the ones that were stored for you, in the cues that remain. The page leaves out no notice between
  where it starts and where it ends.
- A thread's restores are the ones that applying the confined note would write.
- An entry in the history shows just its stored changes, in the cues that remain.
- A renumbering, a new label or a move that passes no cue changes no level and no audience.

**Other rules are checked on every change,** and one that breaks them isn't saved. They include the
quotas, who may change things other than cues, that an entry never changes, and that the notices of
someone who has left never come back. src/rules.stet has them all.

**The rest is only tested,** including these:
- Each route accepts a valid request, uses just what you sent, and replies with just what was worked
  out. So it's only tested that an edit writes the levels that you asked for, and is confined when
  you asked for that. A malformed body, an unknown field or a query on a write changes nothing.
- A list's pages together have all of its items, once and in order, even if it changes between
  pages. The history's filters keep the right entries.
- A version differs exactly when what it stands for does. `apply` checks yours, and only a notice's
  present version marks it as read.
- A notice shows the right details of its note or edit, such as the author, and whether it's unread.
  Posts and looks are right too.
- An outsider learns nothing of a show, not even its ids or counts.
- Crashes, disk faults and races lose no acknowledged objection. They never apply half a note, make
  half an edit, or do either without its notices.
- The largest show works on the built server. Its slowest request, an inbox that searches 200 of the
  largest notes, takes 2 to 5 seconds, and its largest edit or move takes under half a second.

Most of those tests compare the whole server with a plain model of a show, through generated edits,
notes, departures and crashes. To check all of this, run `stet prove --thorough` and then
`stet test --thorough --scripts`. The scripts in slow/ try inboxes with up to 400,000 notices. They
take minutes, so run them by hand with slow/run.sh.
