// Who is told of a note, and what they're shown, worked out from the stored rows.
import ./access { Viewer }
import ./cue_list { AffectedCue, CueList, lists_each_cue_once }
import ./following { Follows }
import ./proposals { Change, Effect, lists_each_light_once, Proposal }
import ./state { contents, Note, State }
import ./tracking { Cue }

// Whether `affected` has the true before and after of each level that would differ, once, and
// nothing else. If there's a follower, that's of the levels that they follow.
pub spec fn shows(
  affected: [AffectedCue],
  list: CueList,
  proposal: Proposal,
  follower: Follows?,
) -> Bool {
  list.cues.size == list.tags.size
    and lists_each_cue_once(affected)
    and every shown in affected {
      list.tags.has(shown.cue) and shown.changes.size > 0 and lists_each_light_once(shown.changes)
    }
    and every at in 0..list.tags.size {
      every change: Change {
        (any shown in affected { shown.cue == list.tags[at] and shown.changes.has(change) })
          == (is_wanted(follower, list.cues[at], change)
            and change.leads_to(proposal.level_at(list.cues, at, change.light), list.cues, at))
      }
    }
}

spec fn is_wanted(follower: Follows?, cue: Cue, change: Change) -> Bool {
  follows = follower else return true
  follows.covers(cue, change.light)
}

// Whether the note would change a level that they follow, and `affected` shows just those levels.
pub spec fn is_share(affected: [AffectedCue], list: CueList, note: Note, follows: Follows) -> Bool {
  opaque
  any proposal: Proposal {
    list.is_proposed_by(note, proposal)
      and follows.is_affected_by(proposal, list.cues)
      and shows(affected, list, proposal, follows)
  }
}

// Whether the note would change no level that they follow.
pub spec fn is_spared(list: CueList, note: Note, follows: Follows) -> Bool {
  any proposal: Proposal {
    list.is_proposed_by(note, proposal) and not follows.is_affected_by(proposal, list.cues)
  }
}

// What a follower is shown of an open note, or none if they aren't told of it.
pub fn share(list: CueList, note: Note, follows: Follows) -> List<AffectedCue>? {
  claim if list.is_in_order() and result is some(affected) {
    is_share(affected, list, note, follows)
  }

  claim if result is none { is_spared(list, note, follows) }

  proposal = list.proposal(note)
  effect = proposal.effect(list.cues)
  proof following.is_notified_if_affected(follows, list.cues, proposal, effect)
  if not follows.is_notified(list.cues, effect) { return none }
  affected = list.affected(follows.share(list.cues, effect))
  prove if list.is_in_order() { shows(affected, list, proposal, follows) }
  affected
}

// Whether `names` has just the members who follow a level that would differ.
pub spec fn is_audience(
  names: [Text],
  state: State,
  show: Text,
  cues: [Cue],
  proposal: Proposal,
) -> Bool {
  every name: Text {
    names.has(name) == any member: Text {
      state.seats.row((show, member)) is some(seat)
        and contents(seat).name == name
        and state.follows.row((show, member)) is some(follows)
        and contents(follows).is_affected_by(proposal, cues)
    }
  }
}

// All that an open note would change, and the names of those who are told.
pub data Reach { affected: List<AffectedCue> = [], audience: List<Text> = [] }

pub spec fn Reach.is_true_of(self, state: State, show: Text, note: Note) -> Bool {
  any list: CueList {
    any proposal: Proposal {
      list.is_stored_in(state.cues, show)
        and list.is_proposed_by(note, proposal)
        and shows(@affected, list, proposal, none)
        and is_audience(@audience, state, show, list.cues, proposal)
    }
  }
}

pub fn reach(state: State, viewer: Viewer, note: Note) -> Reach {
  claim result.is_true_of(state, viewer.show(), note)

  list = cue_list.load(state.cues, viewer)
  proposal = list.proposal(note)
  effect = proposal.effect(list.cues)
  affected = list.affected(effect)
  prove shows(affected, list, proposal, none)
  Reach { affected, audience: audience(state, viewer, list.cues, proposal, effect) }
}

fn audience(
  state: State,
  viewer: Viewer,
  cues: [Cue],
  proposal: Proposal,
  effect: Effect,
) -> List<Text> {
  proved require proposal.has_effect(cues, effect)
  claim is_audience(result, state, viewer.show(), cues, proposal)

  var names = List<Text>()
  keys = state.follows.keys_in(:under(viewer.show()))
  for done, key in keys {
    invariant every name: Text {
      names.has(name) == any i in 0..done {
        state.seats.row(keys[i]) is some(seat)
          and contents(seat).name == name
          and state.follows.row(keys[i]) is some(follows)
          and contents(follows).is_affected_by(proposal, cues)
      }
    }

    follows = viewer.open(state.follows.get(key) else panic("its key was just listed"))
    proof following.is_notified_if_affected(follows, cues, proposal, effect)
    if not follows.is_notified(cues, effect) { continue }
    names.push(viewer.open(state.seats.get(key) else panic("a follower is in the company")).name)
  }

  prove every key in keys { key == (viewer.show(), key.1) }
  names.sorted()
}
