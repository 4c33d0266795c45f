# Notes

## Open questions
None.

## Rules that must always hold
1. I'm told of an open note exactly when a level that I follow would differ, and I'm shown the true
   before and after of those levels and no others.
2. A note that's confined to its scene leaves every level outside that scene as it was.
3. Applying a note does to the stage just what its followers' inboxes show at that moment.
4. My note stays on its cue, however the cues are renumbered or moved.
5. Once a cue is inserted, edited, moved or cut, no open note has a stale audience.
6. Nobody outside my show can see or change it, and only its designers can change its cues.
7. A refused request changes nothing.
8. A note applied by its version does just what that version showed, to just that audience.
9. However a level that I follow is changed, my inbox shows its true before and after until I mark
   it read, leave, or that cue is cut.
10. A confined edit leaves every level outside its scene as it was.
11. Every edit and applied note is entered in the history once, with just what it did.
12. A move changes one cue's number. Every cue keeps its id, label, scene and the levels that it
    sets.
13. A write to my show never goes ahead with my query ignored.
14. Whatever is in someone's inbox, they can be removed or leave, and their old notices never come
    back.
15. A notice that I've read is only unread again when its changes differ or its note is applied.

## Other rules
Cues
- A light is a channel from 1 to 99,999, a level is a whole percent, and every light starts at 0.
- A cue's number is above 0 and under 100,000, has up to three decimal places, and is unique in its
  show.
- Editing a cue's number can't take it past a neighbor. Only a move can, and open notes don't prevent
  one. A move that passes no cue just gives it a new number.
- A cue that sets a light stops a change from tracking on, even if it sets the level that the light
  already had. That goes for the levels and restores of an applied note too.
- A scene is all of the cues that name it, which needn't be next to each other.
- A cue can't be cut while a note on it is open. A closed note whose cue was cut has no `cue`.
- The next page of cues goes on from the same cue, however they've been renumbered. A reader may
  miss a cue that's moved meanwhile, or see it again, but no other. If the cues on both sides of that
  place have since been cut or moved, it gets 409 `stale_cursor`, and the reader starts again.

Edits
- An edit is inserting a cue, cutting one, moving one past another, or changing what one sets.
  Changing only numbers, labels or scenes, with the order kept, isn't one. Nor is sending a cue the
  levels that it already sets, in any order.
- Every edit is in the history, so a move past another cue is. Changing a cue's scene isn't, and
  tells nobody.
- Cutting a cue tells only those whose levels differ in the cues that remain.
- An edit takes no version, so `levels` that are sent from an old reading can wipe out a restore.
- Its changes are the levels on stage that differ, in the cues that remain. A new cue's before is
  what it would have inherited, and a moved cue's is the look that it had in its old place.
- Its cue's scene and number are those that the request leaves it with, or that it was cut with.
- A confined edit leaves its own scene, even where it resumes, as the unconfined one would. It writes
  only the restores that are needed, as a note does, and gets 409 if one would overfill a cue.
- A move can't be confined. Restores are ordinary levels, so they go with a cue that's moved.
- `is_confined` does nothing on a request that's no edit. A null in its place gets 400.

History
- It has an entry for each edit, even one that changed nothing on stage, and for each note as it's
  applied. It has nothing from before it was kept.
- A move's `old_number` never changes. Moves that were entered before it was kept have none.
- A note's entry has an id of its own, and its author is whoever applied the note.
- An entry's changes and audience are as they were then, so it still names someone who has left. Its
  cues have their present numbers, order, labels and scenes, and cut ones drop out.
- `?cue=` and `?light=` go by an entry's affected cues, so a light that only changed in cues that
  have since been cut doesn't match. A blank filter gets 400.
- A show keeps its newest 1,000 entries, and an older one gets 404.

Notes
- A note is on one cue, and its intended scene is whichever that cue is in now.
- Each open note is measured against the cue list as it stands, and not against other open notes.
- A confined note's restores go in the first cue after its scene. If the scene resumes later and
  would have inherited the new level, it gets that level again, and is restored again afterward.
- Once they're applied, restores are ordinary levels, which don't move as the cues change. They also
  stop a second note from reaching a scene that resumes.
- Applying a note doesn't wait for its followers to read it, and an objection doesn't block it.
- A note can't be edited, unconfined or reopened. Withdraw it, and post another.
- Any of a show's designers may confine, apply or withdraw any of its notes.
- A note's version differs exactly when its audience, its affected cues or their befores and afters
  do. The cues' numbers, order, labels and scenes don't count. A null in its place gets 400.
- A closed note has no audience, affected cues, restores or version, and applying it gets 409
  `note_closed` whatever version is sent. Its thread is kept, but takes no posts.
- Anyone in the company may object, whether or not they were notified. Posts are never changed.

Following
- To be notified is to have an entry in an inbox that one fetches. Nothing is mailed or pushed.
- Following a scene covers every light in its cues, and following a light covers it in every cue.
- A note's author is notified like anyone else, and so is someone who starts following while it's
  open.
- An open note's notice that was read is unread again when that follower's own changes differ from
  the ones that they read. The cues' numbers, order and labels don't count.
- Marking any version of an open note but the notice's present one gets 204, and changes nothing. So
  does marking one that the member isn't told of.

Notices of edits and applied notes
- Everyone who follows a level as an edit or a note changes it, and nobody else, keeps a notice of
  that. It's unread and has a new version, even for its author or for someone who had read the
  proposal. That version never changes.
- An inbox goes by when each note was posted or each edit made, and not by when a note was applied.
- An edit's notice is marked by its history entry's id, and outlasts that entry, whole.
- Later edits, notes and changes of follows don't alter its befores and afters.
- Its cues have their present numbers, order, labels and scenes. A cut cue drops out, and a notice
  with no cue left goes.
- Notices that have gone never keep anyone from the rest of their inbox. A page that has passed over a
  million of them ends there with a `next`, even if it's empty.
- Marking its version as read removes it. Another version also gets 204, and leaves it unread.
  If one has no notice of it, marking a closed note gets 409 `note_closed`, and an edit gets 404.
- Withdrawn notes notify nobody, and nor do those that were applied before notices were kept.

People
- Anyone may sign up and found a show. A designer adds members by name, without their consent.
- After someone is removed from any show, a retry of their earlier writes, in every show, may get 409
  `already_done` in place of the first reply. Nothing is done twice.
- A new account's name can't look like an email address, which is any name with an @ after its first
  character. An older account with such a name stays in the shows that it's in until it leaves or is
  removed, but can't be added to another.
- A show always keeps a designer. Someone who leaves loses their follows and notices for good, but
  their notes and posts stay. The room that their notices took comes back by itself soon afterward.
- Accounts, shows and scenes can't be deleted.

Limits
- These quotas get 409: 100 shows founded by a member; in a show, 200 members, 500 scenes, 2,000
  cues, 200 open notes and 20,000 in all; 1,000 lights set by a cue, restores included; and 100
  posts by one member in a thread.
- No number of history entries or notices makes a quota refuse an edit.
- These sizes get 400: 200 lights in a note, 5,000 followed lights, 200 characters in a title, a
  scene's name or a label, and 4,000 in a note or a post. A body over 256 KiB gets 413.
- The server is for a trusted network only. Sign-up is open, and the quotas don't stop one account
  from filling the storage, after which every show gets 507 for anything that it adds.
- An inbox in a show at every quota takes seconds. Dozens of those at once hold up other shows, and
  some time out.
- Unread notices and moves have no limit, so a follower who reads nothing can fill the server. It's
  full at three quarters of its memory limit. Members can still be removed or leave then.
- A history entry takes about 1 KB of memory, and 150 bytes for each cue and 70 for each light that it
  changed. So one light through 2,000 cues takes 300 KB, and 2,000 lights take 450 KB. Without moves,
  a show's history takes from 1 MB to 450 MB.
- A move's entry also has each level that differs in the moved cue. If that's all 99,999 lights, it
  takes 4.5 MB, so a history of nothing else takes 4.5 GB.
- The notices of an edit or an applied note take as much again as its entry, until they're all read
  or their members leave, even if their cues have been cut. So with one follower who reads nothing,
  about 625 edits of one light through 2,000 cues fill a server that has 512 MB.
- Each follower adds about 400 bytes to that, and up to 140 KB if they follow every scene and light of
  the largest edit, which is 27 MB for 200 of them. For the largest move that's about 50 MB.
- The data takes a little over half as much on disk, and two or three times that while the store
  rewrites its log.
- The largest entry or notice is a reply of 150 MB, and reading it may take up to 1 GB of memory.
  If working out so large a reply takes just under 2 seconds, it can get 500, and can be tried again.
