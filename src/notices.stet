// The notices that followers keep of applied notes. Those of open notes aren't stored.
import ./access { Viewer }
import ./cue_list { AffectedCue, CueList, lists_each_cue_once }
import ./outcomes { Outcome }
import ./proposals { Change }
import ./state { contents, CueTable, FollowTable, Note, NoticeKey, Notices }

// Whether there's such a notice, and it has this change in the cue with this id.
spec fn has_change(notices: Notices, key: NoticeKey, cue: Text, change: Change) -> Bool {
  notices.unread.row(key) is some(follows)
    and notices.outcomes.row((key.0, key.2)) is some(outcome)
    and contents(outcome).shows(contents(follows), cue, change)
}

// Gives a notice to everyone in the note's audience. Call it before the note is written into
// `cues`.
pub fn add(
  edit notices: Notices,
  cues: CueTable,
  followers: FollowTable,
  designer: Viewer,
  id: Str,
  note: Note,
) {
  list = cue_list.load(cues, designer)
  proposal = list.proposal(note)
  effect = proposal.effect(list.cues)
  outcome = Outcome.of(list.tags.map(tag => copy tag.id), list.cues, effect)
  footprint = outcome.footprint()
  var is_needed = false
  for key in followers.keys_in(:under(designer.show())) {
    follows = designer.open(followers.get(key) else panic("its key was just listed"))
    if not follows.is_notified(list.cues, effect) { continue }
    notices.unread.insert((key.0, key.1, id), designer.seal(follows.within(footprint)))
    is_needed = true
  }

  if is_needed {
    notices.outcomes.insert(designer.key(id), designer.seal(outcome))
  }
}

// Whether `affected` has just the notice's changes in the cues that are left, and there are some.
pub spec fn is_share(
  affected: [AffectedCue],
  notices: Notices,
  key: NoticeKey,
  list: CueList,
) -> Bool {
  opaque
  affected.size > 0
    and lists_each_cue_once(affected)
    and every shown in affected { list.tags.has(shown.cue) and shown.changes.size > 0 }
    and every at in 0..list.tags.size {
      every change: Change {
        (any shown in affected { shown.cue == list.tags[at] and shown.changes.has(change) })
          == has_change(notices, key, list.tags[at].id, change)
      }
    }
}

// Whether there's no such notice, or none of its cues is left.
pub spec fn is_gone(notices: Notices, key: NoticeKey, list: CueList) -> Bool {
  every tag in list.tags {
    every change: Change { not has_change(notices, key, tag.id, change) }
  }
}

// What the viewer is shown of an applied note, or none if they have no notice of it. Cutting a cue
// doesn't edit the stored rows, so this is what ends a notice that has no cue left.
pub fn share(notices: Notices, viewer: Viewer, list: CueList, id: Str) -> List<AffectedCue>? {
  claim if list.is_in_order() and result is some(affected) {
    is_share(affected, notices, (viewer.show(), viewer.id, id), list)
  }

  claim if result is none { is_gone(notices, (viewer.show(), viewer.id, id), list) }

  follows = viewer.open(try notices.unread.get((viewer.show(), viewer.id, id)))
  stored = notices.outcomes.get(viewer.key(id)) else panic("an outcome outlasts its notices")
  effect = viewer.pick(stored, outcome => list.tags.map(tag => outcome.share(follows, tag.id)))
  if effect.all(changes => changes.is_empty()) { return none }
  list.affected(effect)
}

pub fn remove(edit notices: Notices, show: Str, member: Str, id: Str) {
  notices.unread.remove((show, member, id))
  if notices.unread.count_by(it => it.note, (show, id)) == 0 { notices.outcomes.remove((show, id)) }
}

pub fn remove_all(edit notices: Notices, show: Str, member: Str) {
  for (_, _, id) in notices.unread.keys_in(:under((show, member))) {
    remove(edit notices, show, member, id)
  }
}
