# Notes

## Rules that must always hold
1. I'm told of an open note exactly when a level that I follow would differ, however the cues have
   been inserted, edited, moved or cut since. I'm shown the true before and after of those levels,
   and no others.
2. A confined note or edit leaves every level outside its scene as it was.
3. Applying a note does to the stage just what its followers' inboxes show at that moment. If it's
   applied by its version, that's just what the version showed, to just that audience.
4. My note stays on its cue, however the cues are renumbered or moved.
5. A move changes one cue's number. Every cue keeps its id, label, scene and the levels that it sets.
6. Every edit and applied note is entered in the history once, with just what it did.
7. However a level that I follow is changed, my inbox shows its true before and after until I mark
   it read, leave, or that cue is cut.
8. A notice that I've read is only unread again when its changes differ or its note is applied.
9. Whatever is in someone's inbox, they can be removed or leave, and their old notices never come
   back.
10. Nobody outside my show can see or change it, and only its designers can change its cues.
11. A refused request changes nothing.
12. A write to my show never goes ahead with my query ignored.

## Other rules
Cues
- A light is a channel from 1 to 99,999, a level is a whole percent, and every light starts at 0.
- A cue's number is above 0 and under 100,000, has up to three decimal places, and is unique in its
  show.
- A cue that sets a light stops a change from tracking on, even if it sets the level that the light
  already had.
- A scene is all of the cues that name it, which needn't be next to each other.
- A cue can't be cut while a note on it is open. A closed note whose cue was cut has no `cue`.
- The next page of cues goes on from the same cue, however they've been renumbered. A reader may
  miss a cue that's moved meanwhile, or see it again, but no other. If the cues on both sides of that
  place have since been cut or moved, it gets 409 `stale_cursor`, and the reader starts again.

Edits
- A new number that passes no cue isn't an edit, even if it's given by a move. Nor is a new label, or
  sending a cue the levels that it already sets, in any order.
- An edit's changes are the levels on stage that differ, in the cues that remain. A new cue's before
  is what it would have inherited, and a moved cue's is the look that it had in its old place.
- Its cue's scene and number are those that the request leaves it with, or that it was cut with.

Confining
- A confined note or edit leaves its own scene as the unconfined one would, and writes only the
  restores that are needed. They go in the first cue after the scene. If the scene resumes later and
  would have inherited the new level, it gets that level again, and is restored again afterward.
- `is_confined` does nothing on a request that's no edit. A null in its place gets 400.

Notes
- A note's intended scene is whichever its cue is in now.
- Each open note is measured against the cue list as it stands, and not against other open notes.
- Applying a note doesn't wait for its followers to read it, and an objection doesn't block it.
- A note can't be edited, unconfined or reopened. Withdraw it, and post another.
- A note's version differs exactly when its audience, its affected cues or their befores and afters
  do. The cues' numbers, order, labels and scenes don't count. A null in its place gets 400.
- A closed note has no audience, affected cues, restores or version, and applying it gets 409
  `note_closed` whatever version is sent. Its thread is kept, but takes no posts.
- Posts are never changed.

History
- An edit has an entry even if it changed nothing on stage.
- A note's entry has an id of its own, and its author is whoever applied the note.
- An entry's changes and audience are as they were then, so it still names someone who has left. Its
  cues have their present numbers, order, labels and scenes, and cut ones drop out.
- `?cue=` and `?light=` go by an entry's affected cues, so a light that only changed in cues that
  have since been cut doesn't match. A blank filter gets 400.
- An entry that's older than a show's newest 1,000 gets 404.
- In data from older releases, an edit or an applied note may have no entry or notices, and a move
  may have no `old_number`.

Following
- To be notified is to have a notice in an inbox that one fetches. Nothing is mailed or pushed.
- Following a scene covers every light in its cues, and following a light covers it in every cue.
- The author of a note or an edit is notified like anyone else.
- An inbox goes by when each note was posted or each edit made, and not by when a note was applied.

Notices of open notes
- Someone who starts following while a note is open is told of it. A withdrawn note notifies nobody.
- Whether a notice is unread goes by its follower's own changes, and the ones that they last read.
  The cues' numbers, order and labels don't count.
- Marking any version but its present one gets 204, and so does marking an open note that the member
  isn't told of.

Notices of edits and applied notes
- Only those who follow a level as it changes get a notice. It's unread and has a new version, even
  for someone who had read the proposal. That version never changes.
- An edit's notice outlasts its entry in the history, whole.
- Later edits, notes and changes of follows don't alter its befores and afters.
- Its cues have their present numbers, order, labels and scenes. A cut cue drops out, and a notice
  with no cue left has gone.
- Notices that have gone never keep anyone from the rest of their inbox. A page that has passed over a
  million of them ends there with a `next`, even if it's empty.
- Marking another version gets 204. If one has no notice of it, marking a closed note gets 409
  `note_closed`, and an edit gets 404.

People
- A designer adds members without their consent.
- After someone is removed from any show, a retry of their earlier writes, in every show, may get 409
  `already_done` in place of the first reply. Nothing is done twice.
- A name looks like an email address if it has an @ after its first character. An older account with
  such a name stays in the shows that it's in until it leaves or is removed, but can't be added to
  another.
- A show always keeps a designer. Someone who leaves loses their follows and notices for good, but
  their notes and posts stay. The room that their notices took comes back by itself soon afterward.
- Accounts, shows and scenes can't be deleted.

Limits
- These quotas get 409: 100 shows founded by a member; in a show, 200 members, 500 scenes, 2,000
  cues, 200 open notes and 20,000 in all; 1,000 lights set by a cue, restores included; and 100
  posts by one member in a thread.
- These sizes get 400: more than 200 lights in a note, 5,000 followed lights, 200 characters in a
  title, a scene's name or a label, or 4,000 in a note or a post. A body over 256 KiB gets 413.
- Unread notices and moves have no quota, so a follower who reads nothing can fill the server. It's
  full at three quarters of its memory limit. Every show then gets 507 for anything that it adds, but
  members can still be removed or leave.
- An inbox in a show at every quota takes seconds. Dozens of those at once hold up other shows, and
  some time out.
- A history entry takes about 1 KB of memory, and 150 bytes for each cue and 70 for each light that it
  changed. So one light through 2,000 cues takes 300 KB, and 2,000 lights take 450 KB. Without moves,
  a show's history takes from 1 MB to 450 MB.
- A move's entry also has each level that differs in the moved cue. If that's all 99,999 lights, it
  takes 4.5 MB, so a history of nothing else takes 4.5 GB.
- The notices of an edit or an applied note take as much again as its entry, until they're all read
  or their members leave, even if their cues have been cut. So with one follower who reads nothing,
  about 625 edits of one light through 2,000 cues fill a server that has 512 MB.
- Each follower adds about 400 bytes to that, and up to 140 KB if they follow every scene and light of
  the largest edit, which is 27 MB for 200 of them. For the largest move that's about 50 MB.
- The data takes a little over half as much on disk, and two or three times that while the store
  rewrites its log.
- The largest entry or notice is a reply of 150 MB, and reading it may take up to 1 GB of memory.
  If working out so large a reply takes just under 2 seconds, it can get 500, and can be tried again.
