// The notices that followers keep of edits and applied notes.
//
// A notice tells one member of one subject. That of an open note isn't stored, and is worked out on
// each read. That of an edit or an applied note is *kept*, as a row of `Notices.unread`, and is in
// one of three states:
// - *shown*: one of its cues is left, so it's in its member's inbox. Marking it removes the row.
// - *gone*: all of its cues have been cut. Cutting a cue doesn't edit the row, so that stays until
//   its member leaves.
// - *dropped*: its member has left since, and may have been added again. The row stays until
//   departures.stet sweeps it away.
//
// To its member, a notice that's gone or dropped is no notice at all. So only `is_shown` matters to
// an inbox.
import ./access { Viewer }
import ./cue_list { AffectedCue, CueList, lists_each_cue_once }
import ./departures
import ./following { Follows }
import ./outcomes { Outcome }
import ./proposals { Change, Proposal }
import ./row_keys { CueId, MemberId, MemberKey, NoticeKey, SubjectKey }
import ./state { Entry, contents, CueTable, FollowTable, Notices }
import ./tracking { Light }

// Whether there's such a notice that isn't dropped, and it has this change in the cue with this id.
spec fn has_change(notices: Notices, key: NoticeKey, cue: Text, change: Change) -> Bool {
  (show, _, subject) = key
  notices.unread.row(key) is some(follows)
    and not departures.is_dropped(notices, key)
    and notices.outcomes.row((show, subject)) is some(outcome)
    and contents(outcome).shows(contents(follows), cue, change)
}

// Whether `now` has a notice for each member who followed a level that the outcome changed, and no
// new one for anyone else.
pub spec fn are_given(
  was: Notices,
  now: Notices,
  key: SubjectKey,
  outcome: Outcome,
  followers: FollowTable,
) -> Bool {
  opaque
  (show, subject) = key
  every member: MemberId {
    is_given(was, now, (show, member, subject), outcome, followers)
  }
}

spec fn is_given(
  was: Notices,
  now: Notices,
  key: NoticeKey,
  outcome: Outcome,
  followers: FollowTable,
) -> Bool {
  (show, member, subject) = key
  if followers.row((show, member)) is some(follows) and outcome.concerns(contents(follows)) {
    now.unread.row(key) is some(kept)
      and now.outcomes.row((show, subject)) is some(stored)
      and identical(contents(stored), outcome)
      and shows_the_same(outcome, contents(kept), contents(follows))
  } else {
    identical(now.unread.row(key), was.unread.row(key))
  }
}

spec fn shows_the_same(outcome: Outcome, kept: Follows, follows: Follows) -> Bool {
  opaque
  every id: Text {
    every change: Change {
      outcome.shows(kept, id, change) == outcome.shows(follows, id, change)
    }
  }
}

// Whether the member with this key follows a level that the outcome changed.
pub spec fn is_told(followers: FollowTable, key: MemberKey, outcome: Outcome) -> Bool {
  followers.row(key) is some(follows) and outcome.concerns(contents(follows))
}

proof fn footprint_is_enough(
  outcome: Outcome,
  footprint: Follows,
  follows: Follows,
  kept: Follows,
) {
  require outcome.has_footprint(footprint)
  require every scene: Text {
    kept.scenes.has(scene) == (follows.scenes.has(scene) and footprint.scenes.has(scene))
  }

  require every light: Light {
    kept.lights.has(light) == (follows.lights.has(light) and footprint.lights.has(light))
  }

  claim shows_the_same(outcome, kept, follows)
  claim outcome.concerns(follows) == not kept.is_empty()
}

pub spec fn only_adds(was: Notices, now: Notices) -> Bool {
  now.unread.size() >= was.unread.size()
    and every key: NoticeKey {
      was.unread.row(key) is none or identical(now.unread.row(key), was.unread.row(key))
    }
    and every key: SubjectKey {
      was.outcomes.row(key) is none or identical(now.outcomes.row(key), was.outcomes.row(key))
    }
    and every key: SubjectKey {
      was.edits.row(key) is none or identical(now.edits.row(key), was.edits.row(key))
    }
}

// Gives a notice to everyone who follows a level that the outcome changed, and returns their ids.
// An edit's notices also need its entry.
pub fn add(
  edit notices: Notices,
  followers: FollowTable,
  designer: Viewer,
  id: Str,
  outcome: Outcome,
  entry: Entry?,
) -> List<Text> {
  claim are_given(old notices, notices, (designer.show(), id), outcome, followers)
  claim every member: Text {
    result.has(member) == is_told(followers, (designer.show(), member), outcome)
  }

  claim only_adds(old notices, notices)

  footprint = outcome.footprint()
  var told = List<Text>()
  keys = followers.keys_in(:under(designer.show()))
  prove every key in keys { key == (designer.show(), key.1) }
  for done, key in keys {
    invariant every member: Text {
      told.has(member)
        == (keys[..done].has((designer.show(), member))
          and is_told(followers, (designer.show(), member), outcome))
    }

    invariant every member: Text {
      notice = (Text(designer.show()), member, Text(id))
      if told.has(member) {
        notices.unread.row(notice) is some(kept)
          and followers.row((designer.show(), member)) is some(theirs)
          and shows_the_same(outcome, contents(kept), contents(theirs))
      } else {
        identical(notices.unread.row(notice), (old notices).unread.row(notice))
      }
    }

    follows = designer.open(followers.get(key) else panic("its key was just listed"))
    relevant = follows.within(footprint)
    proof footprint_is_enough(outcome, footprint, follows, relevant)
    if relevant.is_empty() { continue }
    (show, member) = key
    notices.unread.insert((show, member, id), designer.seal(relevant))
    told.push(member)
  }

  if not told.is_empty() {
    notices.outcomes.insert(designer.key(id), designer.seal(outcome))
    if entry is some(made) { notices.edits.insert(designer.key(id), designer.seal(made)) }
  }

  prove every member: Text {
    keys.has((designer.show(), member)) == (followers.row((designer.show(), member)) is not none)
  }

  prove every member: Text {
    is_given(old notices, notices, (designer.show(), member, id), outcome, followers)
  }

  told
}

// Whether there's such a notice, and it has a change in one of the list's cues.
pub spec fn is_shown_in(notices: Notices, key: NoticeKey, list: CueList) -> Bool {
  any tag in list.tags {
    any change: Change { has_change(notices, key, tag.id, change) }
  }
}

// `cues` has the ids of the show's cues. The time doesn't grow with their number, since an inbox
// may ask this of very many notices.
pub fn is_shown(notices: Notices, viewer: Viewer, cues: Set<CueId>, id: Str) -> Bool {
  claim every list: CueList {
    if list.has_ids(cues) {
      result == is_shown_in(notices, (viewer.show(), viewer.id, id), list)
    }
  }

  follows = kept_follows(notices, viewer, id) else return false
  stored = notices.outcomes.get(viewer.key(id)) else panic("an outcome outlasts its notices")
  viewer.pick(stored, outcome => outcome.shown_cues(follows).any(cue => cues.has(cue)))
}

// Whether `affected` has just the notice's changes in the cues that are left, and there are some.
pub spec fn is_share(
  affected: [AffectedCue],
  notices: Notices,
  key: NoticeKey,
  list: CueList,
) -> Bool {
  opaque
  affected.size > 0
    and lists_each_cue_once(affected)
    and every shown in affected { list.tags.has(shown.cue) and shown.changes.size > 0 }
    and every at in 0..list.tags.size {
      every change: Change {
        (any shown in affected { shown.cue == list.tags[at] and shown.changes.has(change) })
          == has_change(notices, key, list.tags[at].id, change)
      }
    }
}

// What the viewer is shown of an edit or an applied note.
pub fn share(notices: Notices, viewer: Viewer, list: CueList, id: Str) -> List<AffectedCue> {
  proved require list.is_in_order()
  proved require is_shown_in(notices, (viewer.show(), viewer.id, id), list)
  claim is_share(result, notices, (viewer.show(), viewer.id, id), list)

  follows = kept_follows(notices, viewer, id) else panic("the notice is shown")
  stored = notices.outcomes.get(viewer.key(id)) else panic("an outcome outlasts its notices")
  effect = viewer.pick(stored, outcome => {
    shown = outcome.shown_cues(follows)
    list.tags.map(tag => if shown.has(tag.id) { outcome.share(follows, tag.id) } else { [] })
  })

  list.affected(effect)
}

// What the viewer followed at the time, or none if they have no such notice.
fn kept_follows(notices: Notices, viewer: Viewer, id: Str) -> Follows? {
  key: NoticeKey = (viewer.show(), viewer.id, id)
  if departures.is_dropped(notices, key) { return none }
  viewer.open(try notices.unread.get(key))
}

pub fn remove(edit notices: Notices, show: Str, member: Str, id: Str) {
  notices.unread.remove((show, member, id))
  release_outcome(edit notices, (show, id))
}

pub fn remove_all(edit notices: Notices, keys: [NoticeKey]) {
  claim every key: NoticeKey {
    identical(
      notices.unread.row(key),
      if keys.has(key) { none } else { (old notices).unread.row(key) },
    )
  }

  claim notices.unread.size() >= (old notices).unread.size() - keys.size
  claim loses_only_unused_outcomes(old notices, notices)

  for done, key in keys {
    invariant notices.unread.size() >= (old notices).unread.size() - done

    notices.unread.remove(key)
  }

  for (show, _, subject) in keys { release_outcome(edit notices, (show, subject)) }
}

spec fn loses_only_unused_outcomes(was: Notices, now: Notices) -> Bool {
  every key: SubjectKey {
    (identical(now.outcomes.row(key), was.outcomes.row(key))
        and identical(now.edits.row(key), was.edits.row(key)))
      or (now.outcomes.row(key) is none
        and now.edits.row(key) is none
        and now.unread.count_by(it => it.subject, key) == 0)
  }
}

// An outcome and an edit's entry go with their last notice.
fn release_outcome(edit notices: Notices, subject: SubjectKey) {
  if notices.unread.count_by(it => it.subject, subject) > 0 { return }
  notices.outcomes.remove(subject)
  notices.edits.remove(subject)
}
