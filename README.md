# Notes Along the Lighting Cues

An HTTP service that follows a proposed lighting change through later cues, and tells everyone whose
scene would inherit it.

In a cue list, a light keeps its level until a later cue changes it, so a fix in one scene can spoil
another. Staff follow scenes or lights, and a designer posts a note that proposes new levels in a
cue. Each follower's inbox then has their own before and after. Objections are threaded under the
note, beside the restoring changes that would confine it to its scene. Once the note is applied, its
followers keep a notice of what it did until they mark that as read.

A designer can also edit the cues directly. An edit is inserting a cue, cutting one, changing what
one sets, or moving one past another. A moved cue takes its notes with it, even open ones, and lights
then track in the new order. An edit's followers keep a notice too, and the show's history says who
made each edit or applied each note, and what it did.

## Running it

    stet build
    tmp/main

It listens on 127.0.0.1:8080 and keeps its data in data/. HOST, PORT and DATA change those, and HOSTS
lists the names that it answers to. Anyone who can reach it can sign up and fill its storage, so keep
it on a network that you trust.

## An example
Ann designs, and Bo follows the hovel scene. This needs curl and Python.

```sh
url=http://127.0.0.1:8080
field() { python3 -c "import json, sys; print(json.load(sys.stdin)['$1'])"; }
join() { curl -s $url/join --json "{\"name\":\"$1\",\"password\":\"a long password\"}" | field token; }
ann_token=$(join ann) bo_token=$(join bo)
ann() { curl -s -w '\n' -H "Authorization: Bearer $ann_token" "$@"; }
bo() { curl -s -w '\n' -H "Authorization: Bearer $bo_token" "$@"; }

show=$url/shows/$(ann $url/shows --json '{"title":"King Lear"}' | field id)
ann -X PUT $show/company/bo --json '{"role":"staff"}'
heath=$(ann $show/scenes --json '{"name":"Heath"}' | field id)
hovel=$(ann $show/scenes --json '{"name":"Hovel"}' | field id)
storm=$(ann $show/cues --json '{"number":1,"scene":"'$heath'","levels":[{"light":12,"level":30}]}' | field id)
shelter=$(ann $show/cues --json '{"number":2,"scene":"'$hovel'"}' | field id)
bo -X PUT $show/follows --json '{"scenes":["'$hovel'"]}'

note=$show/notes/$(ann $show/notes --json '{"cue":"'$storm'","text":"Lear is too dark",
  "levels":[{"light":12,"level":70}]}' | field id)
bo $show/inbox               # in cue 2, light 12 would go from 30 to 70
bo $note/thread --json '{"text":"The hovel has to stay dim"}'
ann $note/thread             # Bo's objection, and the restore: light 12 to 30 in cue 2
ann -X POST $note/confine
bo $show/inbox               # empty now
seen=$(ann $note | field version)
ann $note/apply --json '{"version":"'$seen'"}'
bo $show/cues/$shelter/look  # light 12 is still at 30

ann -X PATCH $show/cues/$shelter --json '{"levels":[]}'
bo $show/inbox               # Ann's edit: in cue 2, light 12 went from 30 to 70
bo "$show/history?light=12"  # that edit, the note, and the insertion of cue 1
```

## Routes
Bodies are JSON, and `?` marks a field that may be left out. `levels` is a list of `{light, level}`.
`POST /join` and `POST /login` take `{name, password}` and return a bearer `token`, which
`POST /logout` ends. A name can't be an email address. `POST /shows` with `{title}` makes you a new
show's designer, and `GET /shows` lists yours. `GET /healthz` says whether the server is up.

The rest are under `/shows/:show`. Anyone in the company may use them, apart from those marked D,
which are for its designers.

| Route | Body | | What it does |
|-|-|-|-|
| `GET /company` | | | Lists the members |
| `PUT /company/:name` | `role`: `designer` or `staff` | D | Adds a member, or changes their role |
| `DELETE /company/:name` | | D | Removes a member. Anyone may remove themselves |
| `GET /scenes` | | | Lists the scenes |
| `POST /scenes`, `PUT /scenes/:scene` | `name` | D | Adds or renames a scene |
| `GET /cues` | | | Lists the cues in order, with the levels that each sets |
| `GET /cues/:cue/look` | | | The levels on stage in a cue, including those that it inherits |
| `POST /cues` | `number, scene, label?, levels?, is_confined?` | D | Inserts a cue where its number falls |
| `PATCH /cues/:cue` | any of those | D | Edits a cue. `levels` replaces all that it sets, and `number` can't take it past a neighbor |
| `POST /cues/:cue/move` | `number` | D | Moves a cue to where that number falls, past any others |
| `DELETE /cues/:cue` | `is_confined?` | D | Cuts a cue |
| `POST /renumber` | `first, step` | D | Renumbers every cue |
| `GET /follows`, `PUT /follows` | `scenes?, lights?` | | Shows or replaces what you follow |
| `GET /inbox` | | | The open notes that would change a level you follow, and the unread edits and applied notes that did, newest first. Each has your before and after, and a `note` or else an `edit`, which is its history entry |
| `PUT /inbox/:subject` | `version` | | Marks that version of a notice as read, by the id of its `note` or `edit`. That removes it unless the note is open. Any version but its present one changes nothing |
| `POST /notes` | `cue, text, levels, is_confined?` | D | Proposes new levels in a cue |
| `GET /notes` | | | Lists the notes, newest first |
| `GET /notes/:note` | | | A note. An open one has every affected cue, its audience and a `version` |
| `GET /notes/:note/thread` | | | Objections and replies, oldest first, and the restores |
| `POST /notes/:note/thread` | `text, reply_to?` | | Objects, or replies to a post |
| `POST /notes/:note/confine` | | D | Confines the note to its cue's scene |
| `POST /notes/:note/apply` | `version?` | D | Writes it into the cue list, with its restores if it's confined |
| `POST /notes/:note/withdraw` | | D | Closes it, and changes no cue |
| `GET /history` | | | The newest 1,000 edits and applied notes, newest first. `?cue=` and `?light=` keep those that affected that cue, that light, or that light in that cue |
| `GET /history/:entry` | | | An entry, with its `old_levels`, `affected` and `audience` |

An entry has `id`, `kind` (`insert`, `change`, `move`, `cut` or `note`), `author`, `made_at`,
`is_confined`, `note?`, `cue?`, `number` and `old_number?`. Its `cue` is as it is now, and its `number`
is the one that it had then. For a move that's the new one, and `old_number` is the one that it had
just before. With `is_confined`, an edit leaves every level outside its cue's scene as it was. A move
can't be confined.

Shows, cues, notes, inboxes, threads and the history (as `entries`) come in pages. Ask with `?limit=`,
and while a reply has a `next`, pass that as `?from=`, even if its page is short or empty. A write
that repeats an `Idempotency-Key` header isn't done twice. An error is `{error, message}`. Malformed
JSON or an unknown field gets 400, and so does any query parameter on a write to `/shows` or below it.
A write to a show that has no body in the table takes none or `{}`, and so do `apply` and a cut.

To apply only what you've read, send `apply` the note's `version`. If its audience or its changes
differ by then, you get 409 `stale_note`, and nothing happens.

**Once they're written, the restores of a note or an edit are ordinary levels.** They stay in their
cues, so cutting or moving the cue that has one can let the new level through into another scene,
whose followers are told. An empty cue that's inserted ahead of a restore inherits the new level, and
nobody is told, since no level changed. A restore also stops a later note from reaching a scene that
resumes.

**Three things can change a scene in ways that you may not expect:**
- Changing a cue's scene is no edit, so it isn't in the history and nobody is told. If you take a cue
  out of a scene, edit, and put it back, that scene's followers don't hear of its new level, even if
  the edit was confined.
- Cutting a cue tells only those whose levels differ in the cues that remain. So a scene can lose a
  cue, even its only one, with nothing in its followers' inboxes.
- An edit takes no version. `levels` replaces all that a cue sets, so if it's sent from an old reading,
  it can wipe out a restore that was written since. Followers are told, but read the cue again first.

NOTES.md has the limits and the finer rules.

## What's proved, and what's tested
The proofs trust the library's sign-in and store. They're about calls that finish, so a request can
still fail or time out. That each route uses just what you
sent, and replies with just what was worked out, is only tested. So is paging: that a list's pages
have all of its items, once and in order.

**Proved of every route,** including any that's added later:
- Applying a note gives the cues exactly the levels that it proposes. If it's confined, every level
  outside its scene stays as it was.
- Applying writes the note's levels and its restores, and no other level of that show. Every other
  cue keeps all that it sets, and only gains a level that it would otherwise inherit wrongly.
- No cue is inserted, cut or made to set something else, and no note is applied, without a new entry
  in that show's history.
- A new entry has just the levels that differ in the cues that remain, with their true before and
  after, and its cue's number and old levels. A move's also has its cue's old number, and no other
  does. If it's confined, every level outside its cue's scene is as it was. That it's confined just
  when that was asked for is only tested, and so is the copy of an entry that its notices show.
- With each entry, a notice is stored for each member who followed one of its levels, and for nobody
  else. It has the true before and after of the levels that they followed, and no others. The entry's
  audience names just those members.
- A stored notice never changes, and is only removed by its own member, or once they've left. That
  holds whatever becomes of its entry in the history. That it takes the right version to remove it is
  only tested.
- No change leaves more than 200 fewer stored notices than it found, so a removal doesn't take all of
  a member's at once. That it's quick is only tested.
- A cue only passes another by a move that's entered in the history. A move changes one cue's number,
  and every cue keeps its id, label, scene and the levels that it sets.
- A note is never removed or moved to another cue, and its levels never change.
- Only a show's designers change its cues.
- A show's stored rows are only read for a member of its company, or by the rules that check a change.
  That doesn't cover their ids, how many there are, or what they're looked up by, such as cue numbers
  and the names of those who posted. Nor does it cover the ids that mark a past member's notices. That
  outsiders don't learn those is only tested.

**Proved of what today's routes work out,** from any stored cues, notes and follows:
- A cue list is loaded with all of its show's cues and no others, and is saved whole.
- An open note's affected cues have exactly the levels that would differ, each once and in order,
  with the true before and after. Its audience has exactly the members who follow one of those
  levels. That it's sorted and names nobody twice is only tested.
- Replacing what a cue sets writes those levels, and if it's confined, only the restores that are
  needed. Inside the scene, levels are as the unconfined edit would leave them. That inserting,
  changing and cutting ask for the right levels is only tested.
- Changing a cue is an edit exactly when it sets something else, and never takes it past another.
- Moving a cue gives it the number that's asked for, and changes nothing else in any cue. It's an edit
  exactly when it passes another. That any free number is accepted is only tested.
- An open note in your inbox would change a level that you follow. Its notice has all such levels,
  each once, and no others. Whether it's marked unread is only tested.
- An edit or an applied note in your inbox is unread, and has just the changes that were stored for
  you, in the cues that are left. That it lists no light twice is only tested.
- Your inbox misses nothing. Each page searches back from its cursor. It's proved that every open note
  and stored notice in the stretch that it searches is looked at, and is only passed over if it has
  no level to show you. That the rest all reach a page, and that the stretches join up, is only
  tested.
- An entry's affected cues have just its stored changes, in the cues that are left.
- The history's filters keep just the matching entries. Whether an entry changed a given light in
  given cues is proved. Turning `?cue=` and `?light=` into that question is only tested.
- The version that a note shows, and the one that yours is checked against, are worked out in the same
  way from its true changes and audience. That a version differs exactly when those do, and that
  `apply` checks yours, is only tested.
- A thread's restores are the ones that applying the confined note would write. That they're in order
  and not repeated is only tested.
- Renumbering every cue, editing just one's number or label, or moving one without passing another,
  changes no level and no audience.
- The check of membership always passes a member of the company, and gives anyone else 404. That a
  designer then gets into the routes marked D is only tested.

**Checked at run time:**
- On every change (src/rules.stet): who may change the rows other than cues, that an open note's cue
  exists, that a notice is only made with its edit or as its note is applied and ends when its member
  leaves, and the quotas. The store keeps a show's cue numbers unique.
- Also on every change: that the notices of someone who has left stay dropped until they're removed,
  and that no new notice is taken for one of those.
- Also on every change: that it adds at most one entry to a show's history, under the name of the
  designer who made it, that no entry changes, and that only the oldest of more than 1,000 is
  removed.
- Also on every change: that a cue which passes another has its move counted, which is how a page's
  cursor knows of it.
- On every load of a cue list: that the store gave its cues in order, with no number twice.

**Only tested:**
- The whole server agrees with a plain model, and so accepts valid requests, through generated edits
  (confined or not), moves, renumberings, notes, departures and crashes. After each one, that
  compares the cues, each open note's audience, restores and version, every page and unread mark of
  three inboxes, every entry in the history, and its filters.
- Posts in threads, looks, a note's own text and cue as a reply shows them, and the other lists'
  pages.
- A change between two pages of cues, notes, notices or entries loses and repeats none that stay in
  the list, apart from a cue that it moves.
- Every route that changes a show refuses a malformed body, an unknown field or a query parameter, and
  changes nothing.
- Marking any version but a notice's present one changes nothing.
- Any name that can sign up can be added to a show, be removed and leave.
- Crashes, disk faults and races lose no acknowledged objection, and never apply half a note or
  make half an edit, or do either without its notices. A retried edit is entered once.
- No route shows one company's data to another, and an outsider's replies are the same whether or not
  a show has a cue, a note and an objection.
- The largest show works on the built server (test/run.stet), and so does a note or an edit that
  changes 200 lights in 2,000 cues for all 200 members. The slowest request, an inbox that searches
  200 such notes, takes 2 to 5 seconds. The largest edit, of 2,000 lights in 2,000 cues, takes 0.3
  seconds. The largest move, of 1,000 lights past 1,999 cues that set all the rest, takes 0.4.
- An inbox of the largest moves comes in time, before and after their cue is cut (test/inboxes.stet).
  The scripts in slow/ take minutes, so run them by hand with slow/run.sh. In those, an inbox with 400
  such moves, or with 400,000 notices that have gone, comes within 5 seconds. Removing a member with
  400,000 notices takes under 2, and holds up no other write for that long.
