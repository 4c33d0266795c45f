# Notes

## Open questions
- **Should moving an affected cue to another scene change a note's version?** Here it doesn't, unless
  the audience or a before or after changes with it. So a designer can apply a version in which a cue
  was shown under its earlier scene. The alternative is to count each cue's scene.

## Rules that must always hold
1. I'm told of an open note exactly when a level that I follow would differ, and I'm shown the true
   before and after of those levels and no others.
2. A note that's confined to its scene leaves every level outside that scene as it was.
3. Applying a note does to the stage just what its followers' inboxes show at that moment.
4. My note stays on its cue, however the cues are renumbered.
5. Once a cue is inserted, edited or cut, no open note has a stale audience.
6. Nobody outside my show can see or change it, and only its designers can change its cues.
7. A refused request changes nothing.
8. A note applied by its version does just what that version showed, to just that audience.
9. If an applied note changed a level that I followed then, my inbox shows its true before and after
   until I mark it read, leave, or that cue is cut.

## Other rules
Cues
- A light is a channel from 1 to 99,999, a level is a whole percent, and every light starts at 0.
- A cue's number is above 0 and under 100,000, has up to three decimal places, and is unique in its
  show.
- A new number can't take a cue past a neighbor. To move a cue, cut it and insert it again.
- A cue that sets a light stops a change from tracking on, even if it sets the level that the light
  already had. That goes for the levels and restores of an applied note too.
- A scene is all of the cues that name it, which needn't be next to each other.
- A direct edit of the cue list notifies nobody, though it changes the audiences of the open notes.
- A cue can't be cut while a note on it is open. A closed note whose cue was cut has no `cue`.
- The next page of cues goes on from the same cue, however they've been renumbered. If the cues on
  both sides of that place have been cut, it gets 409 `stale_cursor`, and the reader starts again.

Notes
- A note is on one cue, and its intended scene is whichever that cue is in now.
- Each open note is measured against the cue list as it stands, and not against other open notes.
- A confined note's restores go in the first cue after its scene. If the scene resumes later and
  would have inherited the new level, it gets that level again, and is restored again afterward.
- Once they're applied, restores are ordinary levels, which don't move as the cues change. They also
  stop a second note from reaching a scene that resumes.
- Applying a note doesn't wait for its followers to read it, and an objection doesn't block it.
- A note can't be edited, unconfined or reopened. Withdraw it, and post another.
- Any of a show's designers may confine, apply or withdraw any of its notes.
- A note's version differs exactly when its audience, its affected cues or their befores and afters
  do. Cue numbers, labels and scenes don't count. A null in its place gets 400.
- A closed note has no audience, affected cues, restores or version, and applying it gets 409
  `note_closed` whatever version is sent. Its thread is kept, but takes no posts.
- Anyone in the company may object, whether or not they were notified. Posts are never changed.

Following
- To be notified is to have an entry in an inbox that one fetches. Nothing is mailed or pushed.
- Following a scene covers every light in its cues, and following a light covers it in every cue.
- A note's author is notified like anyone else, and so is someone who starts following while it's
  open.
- An open note's notice that was read is unread again when that follower's own changes differ from
  the ones that they read. New cue numbers and labels don't count.

Notices of applied notes
- Everyone in a note's audience as it's applied, and nobody else, keeps a notice of it. It's unread
  and has a new version, even for someone who had read the proposal. That version never changes.
- Later edits, notes and changes of follows don't alter its befores and afters.
- Its cues have their present numbers, labels and scenes. A cut cue drops out, and a notice with no
  cue left goes.
- Marking its version as read removes it. Another version also gets 204, and leaves it unread.
  Marking a closed note of which one has no notice gets 409 `note_closed`.
- Withdrawn notes notify nobody, and nor do those that were applied before notices were kept.

People
- Anyone may sign up and found a show. A designer adds members by name, without their consent.
- After someone is removed from any show, a retry of their earlier writes, in every show, may get 409
  `already_done` in place of the first reply. Nothing is done twice.
- A new account's name can't look like an email address, which is any name with an @ after its first
  character. An older account with such a name stays in the shows that it's in until it leaves or is
  removed, but can't be added to another.
- A show always keeps a designer. Someone who leaves loses their follows and notices for good, but
  their notes and posts stay.
- Accounts, shows and scenes can't be deleted.

Limits
- These quotas get 409: 100 shows founded by a member; in a show, 200 members, 500 scenes, 2,000
  cues, 200 open notes and 20,000 in all; 1,000 lights set by a cue, restores included; and 100
  posts by one member in a thread.
- These sizes get 400: 200 lights in a note, 5,000 followed lights, 200 characters in a title, a
  scene's name or a label, and 4,000 in a note or a post. A body over 256 KiB gets 413.
- The server is for a trusted network only. Sign-up is open, and the quotas don't stop one account
  from filling the storage, after which every show gets 507 for anything that it adds.
- An inbox in a show at every quota takes seconds. Dozens of those at once hold up other shows, and
  some time out.
- An applied note's notices take room until they're all read or their members leave, even if their
  cues have been cut. That's 10 to 20 MB for a note that reaches 200 members who each follow 500 scenes.
