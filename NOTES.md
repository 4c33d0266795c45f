# Notes

## Open questions
SPEC.md is a brief, so these were decided without the owner.

- **Does a note ever change the cue list?** SPEC.md only has designers propose. Here a designer
  ends a note by applying or withdrawing it, and only an open note notifies anyone.
- **Can an objection block a note?** Here it can't. The designer decides.
- **What does "notified" mean?** Here it's an entry in an inbox that the follower fetches. Nothing
  is mailed or pushed.
- **Should a direct edit of the cue list notify anyone?** Here it doesn't, since that's how the
  list is entered. It does change the audiences of the open notes.

## Rules that must always hold
1. I'm told of a note exactly when a level that I follow would differ, and I'm shown the true
   before and after of those levels and no others.
2. A note that's confined to its scene leaves every level outside that scene as it was.
3. Applying a note does to the stage just what its followers were shown.
4. My note stays on its cue, however the cues are renumbered.
5. Once a cue is inserted, edited or cut, no note has a stale audience.
6. Nobody outside my show can see or change it, and only its designers can change its cues.
