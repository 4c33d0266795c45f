# Reviews

## 2027-01-09, of e6c3db1
Two bugs. Both are inside the limits, but take far more than an ordinary show would do. No wrong
level, lost write or leak between shows was found.

### Bugs
**1. An inbox can time out for good, and so hide an open note.**
- Input: a show has cues 1 to 2,000 in one scene. Cue 1 sets lights 1 to 1,000 to 99, cue 2 the next
  1,000, and so on up to light 99,999 in cue 100. Bo then follows light 5,000. Ann moves cue 1 to
  9,999 and back to 1, 200 times each way, and cuts it. She posts a note for light 5,000 at 1 in cue
  2,000, whose audience is Bo. Bo asks for his inbox.
- Right answer: 200, with just that note (NOTES.md, rule 1). His 400 notices of moves had only the
  cut cue, and "a notice with no cue left goes".
- What it did: 504 after 30 seconds, on an idle server, with `?limit=1` too, and again after a
  restart. He can't clear those notices, since marking one gets 404. Removing him and adding him
  again mended it. Before the cut, a page of 50 of them took 5 seconds for 26 KB, and 200 took 21.

**2. A member with very many notices can't be removed or leave, and may have no way to mend that.**
- Input: a show has 8 cues in one scene, each setting a light of its own, and Bo follows the scene.
  Ann changes each cue's level 50,000 times, which takes 80 seconds from 8 connections. She removes
  Bo. Then she cuts the 8 cues, and removes him again.
- Right answer: 204, at least the second time. NOTES.md allows a 503 at 400,000 unread notices "until
  they've read some", and after the cuts he has none left to read.
- What it did: 413 `too_large` both times, and also when Bo tried to leave. He stayed in the company,
  and could still read its cues. After the cuts his inbox was empty and marking an old notice got
  404, so nobody could bring the count down. Each try took 20 seconds or more, and a write to another
  show waited 10 seconds during each of Ann's.

### For the owner to decide
- Should removing a member ever depend on their reading their notices? NOTES.md says that it does, so
  someone who won't read them keeps their access. Removal took a second with 20,000 notices.
- Should the room that moves take have a limit? With `STET_MEMORY=1G` and the first 100 cues of bug 1,
  175 moves filled the server in 3 seconds, and the next got 507. A small insertion in another show
  still fitted.
- Should a move's entry have the cue's old number? It has only the new one, so the entry doesn't say
  where to put back a cue that was moved by mistake.
- Should a restore go with a moved cue? It does, as README.md warns. After a confined change from 30
  to 70, moving the hovel's first cue behind its second put that one at 70. Its follower was told.
- Should a write refuse a query that it doesn't know, as it does a field? `DELETE
  /cues/:cue?is_confined=true` got 204 and made an unconfined cut, which took the next scene from 30
  to 0. Its follower was told.

### What else was tried, and held
- 9,600 random steps in 80 shows, against a model written for this review: insertions, changes and
  cuts (confined or not), moves, renumberings, notes, follows, departures and restarts. It compared
  cues, audiences, versions, inboxes, unread marks, entries, filters, and readers who were between
  pages of cues.
- Odd cue numbers, names, labels, queries and cursors. An outsider, and one show's ids in another.
- Sixteen moves to one number at once, and sixteen applications of one note: one of each succeeded.
  800 insertions retried by key through four kills: each was made, entered and notified once.
- A second server on the same data, and a journal cut short: both refuse to start. Data written by
  2aa2151 and by 0cec1d0 opens with the same cues, notes and inboxes.
- The largest move each way, a confined edit with 1,000 restores in each of 1,999 cues, renumbering
  that show, and the largest entry read by eight callers at once. The 500 that NOTES.md warns of
  didn't come in 24 reads.
- README.md's example, and its warning about an empty cue ahead of a restore, which the owner has
  already accepted.

## 2027-01-09, a second review, of 79043b6
No new bug. The code is as it was for the review above, so its two bugs are still open, and weren't
tried again.

### For the owner to decide
The first four start from this show. Cue 1 (Heath) sets light 12 to 30, cue 2 (Hovel) sets nothing,
and cue 3 (Dover) sets it to 50. Bo follows Hovel.
- Should changing a cue's scene tell anyone, or be in the history? Ann put cue 2 in Heath, made a
  confined change of cue 1 to 70, and put cue 2 back in Hovel. So Bo's cue went from 30 to 70, his
  inbox was empty, and the history had nothing of the two changes of scene. Each step is as NOTES.md
  says, but together they get around its rule 9.
- Should a scene's followers be told when one of its cues is cut? Ann set light 12 to 80 in cue 2,
  and then cut it. Bo's unread notice went, and he got no other, though his scene had lost its only
  cue. That's as NOTES.md says, since only the cues that remain count.
- Should an edit be able to name what its designer last saw, as `apply` can? After a confined note
  for 70 in cue 1 was applied, a `PATCH` of cue 2 with just light 7 got 200, and wiped out the restore.
  A designer who had read cue 2 before the note would send just that. Hovel went to 70, and Bo was
  told.
- Should a late mark undo a newer one? Bo marked an open note's present version, and then an earlier
  one, as a second device might. The notice was unread again, though he had read those changes.
- Should unread notices have a limit? Bo followed one light in a show of 2,000 cues and read nothing,
  while Ann kept changing just that light in the first cue. 624 edits filled a server with
  `STET_MEMORY=512M`, and 4,194 filled one with 2G. The next got 507, until Bo was removed. So an
  entry or a notice of one light takes about 300 KB there, where NOTES.md only gives 450 KB for 2,000
  lights.

### What was tried, and held
- Six designers at once in each of 12 shows: 10,000 requests that edit, move, renumber, post and
  apply by version, retried by key through 12 kills and 12 shutdowns. Replaying the 3,757 entries gave
  the looks of the cues that were there throughout, and two followers' notices. Each applied note did
  what its version had shown.
- Eight callers racing for the last three places under the quotas of shows, members, scenes, cues,
  open notes and posts, and then the 20,000th note. Two designers who remove each other, both leave or
  both step down at once. Restores that would overfill a cue.
- Full memory: reading, marking, logging in, removing a member and restarting all still worked. A
  journal that couldn't grow: edits got 507 and left nothing behind, and worked once it could.
- A long run: 2,000 cues entered out of order, 20,000 edits, 200 open notes and 60 followers. All 60
  inboxes came at once in 0.4 seconds, and one follower paged through and marked 20,421 notices.
- The largest moves with every cue full and 199 members each following 5,000 lights, most of them all
  500 scenes too: under a second each. Their notices could be read and marked.
- 935 reads of a note of 200 lights in 2,000 cues, taking from well under its CPU limit to over it:
  none got 500. When 199 members read it at once, the server library held off 109 with 429.
- Every list's cursor across a kill. Repeated fields, other content types, odd numbers and names
  that look alike. A retry after leaving or being demoted.
- Data written by 6d6d215, before notices were kept: it reads the same, a read mark outlasts the first
  move, and members named by an email address can be removed or leave.
