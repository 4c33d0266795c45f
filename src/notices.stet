// The notices that followers keep of applied notes. Those of open notes aren't stored.
import ./access { Viewer }
import ./cue_list { AffectedCue, CueList, lists_each_cue_once }
import ./following { Follows }
import ./outcomes { Outcome }
import ./proposals { Change, Proposal }
import ./state { contents, CueTable, FollowTable, Note, NoticeKey, Notices }

// Whether there's such a notice, and it has this change in the cue with this id.
spec fn has_change(notices: Notices, key: NoticeKey, cue: Text, change: Change) -> Bool {
  notices.unread.row(key) is some(follows)
    and notices.outcomes.row((key.0, key.2)) is some(outcome)
    and contents(outcome).shows(contents(follows), cue, change)
}

// Whether `now` has a true notice for each member who followed a level that the note changed in
// `cues`, and no new one for anyone else. `State.rules` has every route prove this of any note that
// it marks as applied.
pub spec fn are_given(
  was: Notices,
  now: Notices,
  key: (Text, Text),
  note: Note,
  cues: CueTable,
  followers: FollowTable,
) -> Bool {
  opaque
  any list: CueList {
    any proposal: Proposal {
      list.is_stored_in(cues, key.0)
        and list.is_proposed_by(note, proposal)
        and every member: Text {
          is_given(was, now, (key.0, member, key.1), followers, list, proposal)
        }
    }
  }
}

spec fn is_given(
  was: Notices,
  now: Notices,
  key: NoticeKey,
  followers: FollowTable,
  list: CueList,
  proposal: Proposal,
) -> Bool {
  if followers.row((key.0, key.1)) is some(follows)
      and contents(follows).is_affected_by(proposal, list.cues) {
    now.unread.row(key) is some(kept)
      and now.outcomes.row((key.0, key.2)) is some(outcome)
      and is_true(contents(outcome), contents(kept), contents(follows), list, proposal)
  } else {
    identical(now.unread.row(key), was.unread.row(key))
  }
}

// Whether the outcome and `kept` show the true before and after of each level that `follows` covers
// and the proposal changes, and nothing else.
spec fn is_true(
  outcome: Outcome,
  kept: Follows,
  follows: Follows,
  list: CueList,
  proposal: Proposal,
) -> Bool {
  opaque
  every id: Text {
    if outcome.cues.has(id) { list.has(id) }
  }
    and every at in 0..list.tags.size {
      every change: Change {
        outcome.shows(kept, list.tags[at].id, change)
          == (at < list.cues.size
            and follows.covers(list.cues[at], change.light)
            and change.leads_to(proposal.level_at(list.cues, at, change.light), list.cues, at))
      }
    }
}

// Gives a notice to everyone in the note's audience. Call it before the note is written into
// `cues`.
pub fn add(
  edit notices: Notices,
  cues: CueTable,
  followers: FollowTable,
  designer: Viewer,
  id: Str,
  note: Note,
) {
  claim are_given(old notices, notices, (designer.show(), id), note, cues, followers)
  claim every key: NoticeKey {
    (old notices).unread.row(key) is none
      or identical(notices.unread.row(key), (old notices).unread.row(key))
  }

  claim every key: (Text, Text) {
    (old notices).outcomes.row(key) is none
      or identical(notices.outcomes.row(key), (old notices).outcomes.row(key))
  }

  list = cue_list.load(cues, designer)
  proposal = list.proposal(note)
  effect = proposal.effect(list.cues)
  outcome = Outcome.of(list.tags.map(tag => copy tag.id), list.cues, proposal)
  footprint = outcome.footprint()
  var is_needed = false
  keys = followers.keys_in(:under(designer.show()))
  prove every key in keys { key == (designer.show(), key.1) }
  for done, key in keys {
    invariant every member: Text {
      notice = (Text(designer.show()), member, Text(id))
      if keys[..done].has((designer.show(), member))
          and followers.row((designer.show(), member)) is some(theirs)
          and contents(theirs).is_affected_by(proposal, list.cues) {
        is_needed
          and notices.unread.row(notice) is some(kept)
          and is_true(outcome, contents(kept), contents(theirs), list, proposal)
      } else {
        identical(notices.unread.row(notice), (old notices).unread.row(notice))
      }
    }

    follows = designer.open(followers.get(key) else panic("its key was just listed"))
    proof following.is_notified_if_affected(follows, list.cues, proposal, effect)
    if not follows.is_notified(list.cues, effect) { continue }
    relevant = follows.within(footprint)
    prove is_true(outcome, relevant, follows, list, proposal)
    notices.unread.insert((key.0, key.1, id), designer.seal(relevant))
    is_needed = true
  }

  if is_needed {
    notices.outcomes.insert(designer.key(id), designer.seal(outcome))
  }

  prove every member: Text {
    keys.has((designer.show(), member)) == (followers.row((designer.show(), member)) is not none)
  }

  prove every member: Text {
    is_given(old notices, notices, (designer.show(), member, id), followers, list, proposal)
  }
}

// Whether `affected` has just the notice's changes in the cues that are left, and there are some.
pub spec fn is_share(
  affected: [AffectedCue],
  notices: Notices,
  key: NoticeKey,
  list: CueList,
) -> Bool {
  opaque
  affected.size > 0
    and lists_each_cue_once(affected)
    and every shown in affected { list.tags.has(shown.cue) and shown.changes.size > 0 }
    and every at in 0..list.tags.size {
      every change: Change {
        (any shown in affected { shown.cue == list.tags[at] and shown.changes.has(change) })
          == has_change(notices, key, list.tags[at].id, change)
      }
    }
}

// Whether there's no such notice, or none of its cues is left.
pub spec fn is_gone(notices: Notices, key: NoticeKey, list: CueList) -> Bool {
  every tag in list.tags {
    every change: Change { not has_change(notices, key, tag.id, change) }
  }
}

// What the viewer is shown of an applied note, or none if they have no notice of it. Cutting a cue
// doesn't edit the stored rows, so this is what ends a notice that has no cue left.
pub fn share(notices: Notices, viewer: Viewer, list: CueList, id: Str) -> List<AffectedCue>? {
  claim if list.is_in_order() and result is some(affected) {
    is_share(affected, notices, (viewer.show(), viewer.id, id), list)
  }

  claim if result is none { is_gone(notices, (viewer.show(), viewer.id, id), list) }

  follows = viewer.open(try notices.unread.get((viewer.show(), viewer.id, id)))
  stored = notices.outcomes.get(viewer.key(id)) else panic("an outcome outlasts its notices")
  effect = viewer.pick(stored, outcome => list.tags.map(tag => outcome.share(follows, tag.id)))
  if effect.all(changes => changes.is_empty()) { return none }
  list.affected(effect)
}

pub fn remove(edit notices: Notices, show: Str, member: Str, id: Str) {
  notices.unread.remove((show, member, id))
  release_outcome(edit notices, (show, id))
}

pub fn remove_all(edit notices: Notices, show: Str, member: Str) {
  claim every key: NoticeKey {
    identical(
      notices.unread.row(key),
      if key.0 == show and key.1 == member { none } else { (old notices).unread.row(key) },
    )
  }

  claim loses_only_unused_outcomes(old notices, notices)

  removed = notices.unread.remove_range(:under((show, member)))
  for (key, _) in removed { release_outcome(edit notices, (key.0, key.2)) }
}

spec fn loses_only_unused_outcomes(was: Notices, now: Notices) -> Bool {
  every key: (Text, Text) {
    identical(now.outcomes.row(key), was.outcomes.row(key))
      or (now.outcomes.row(key) is none and now.unread.count_by(it => it.note, key) == 0)
  }
}

// An outcome goes with its last notice.
fn release_outcome(edit notices: Notices, note: (Text, Text)) {
  if notices.unread.count_by(it => it.note, note) == 0 { notices.outcomes.remove(note) }
}
