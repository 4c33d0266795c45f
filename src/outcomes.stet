// What an edit or an applied note did. Later edits would change what the cue list says about that,
// so it's stored, once for all of its followers.
import server/store
import ./following { Follows }
import ./proposals { Change, Proposal, Span }
import ./reordering { Move }
import ./tracking { Cue, level_at, Light }

// The cue's scene and its position in the cue list, as they were then.
pub data ChangedCue { scene: Text, position: Size }

// `cues` is by id, and each has the changes whose spans reach it. So this grows with the cues plus
// the lights, and not with the cues times the lights.
pub data Outcome { cues: Map<Text, ChangedCue>, spans: List<Span> }

pub spec fn Outcome.has(self, id: Text, change: Change) -> Bool {
  @cues.get(id) is some(cue)
    and any span in @spans { span.change == change and span.reaches(cue.position) }
}

// Whether it has this change in the cue with this id, and the follows covered that level.
pub spec fn Outcome.shows(self, follows: Follows, id: Text, change: Change) -> Bool {
  @has(id, change)
    and @cues.get(id) is some(cue)
    and (follows.scenes.has(cue.scene) or follows.lights.has(change.light))
}

// Whether it changed a level that they followed.
pub spec fn Outcome.concerns(self, follows: Follows) -> Bool {
  opaque
  any id: Text {
    any change: Change { @shows(follows, id, change) }
  }
}

// Both lists are in running order.
pub fn Outcome.of(ids: [Text], cues: [Cue], proposal: Proposal) -> Outcome {
  require ids.size == cues.size, proposal.at < cues.size
  proved require are_distinct(ids)
  claim every id: Text {
    if result.cues.has(id) { ids.has(id) }
  }

  claim every at in 0..ids.size {
    if result.cues.get(ids[at]) is some(cue) { cue.scene == cues[at].scene }
  }

  claim every at in 0..ids.size {
    every change: Change {
      result.has(ids[at], change)
        == change.leads_to(proposal.level_at(cues, at, change.light), cues, at)
    }
  }

  spans = proposal.spans(cues)
  scene = cues[proposal.at].scene
  changed = changed_cues(ids, cues, (at, cue) => {
    at >= proposal.at
      and (not proposal.is_confined or cue.scene == scene)
      and spans.any(span => span.reaches(at))
  })

  prove every at in 0..proposal.at {
    every light: Light {
      proposal.tracked_level(cues, at, light) == level_at(cues, at, light)
    }
  }

  Outcome { cues: changed, spans }
}

// `ids` is in the new running order, like `now`.
pub fn Outcome.of_move(ids: [Text], was: [Cue], now: [Cue], move: Move) -> Outcome {
  require ids.size == now.size
  proved require move.reorders(was, now)
  proved require are_distinct(ids)
  claim every id: Text {
    if result.cues.has(id) { ids.has(id) }
  }

  claim every at in 0..ids.size {
    if result.cues.get(ids[at]) is some(cue) { cue.scene == now[at].scene }
  }

  claim every at in 0..ids.size {
    every change: Change {
      result.has(ids[at], change)
        == change.leads_to(level_at(now, at, change.light), was, move.old_position(at))
    }
  }

  spans = move.spans(was, now)
  Outcome { cues: changed_cues(ids, now, (at, _) => spans.any(span => span.reaches(at))), spans }
}

// `is_changed` is given each cue and its position.
fn changed_cues(
  ids: [Text],
  cues: [Cue],
  is_changed: pure fn(Size, Cue) -> Bool,
) -> Map<Text, ChangedCue> {
  require ids.size == cues.size
  proved require are_distinct(ids)
  claim every id: Text {
    if result.has(id) { ids.has(id) }
  }

  claim every at in 0..ids.size {
    result.get(ids[at])
      == if is_changed(at, cues[at]) {
        some(ChangedCue { scene: cues[at].scene, position: at })
      } else {
        none
      }
  }

  var changed = Map<Text, ChangedCue>()
  for at, cue in cues {
    invariant every id: Text {
      if changed.has(id) { ids[..at].has(id) }
    }

    if is_changed(at, cue) {
      changed[ids[at]] = ChangedCue { scene: cue.scene, position: at }
    }
  }

  changed
}

spec fn are_distinct(ids: [Text]) -> Bool {
  every later in 0..ids.size {
    every earlier in 0..later { ids[earlier] != ids[later] }
  }
}

// The changes in one cue that are shown to someone who had these follows.
pub fn Outcome.share(self, follows: Follows, id: Str) -> List<Change> {
  claim every change: Change { result.has(change) == @shows(follows, id, change) }

  cue = @cues.get(id) else return []
  follows_scene = follows.scenes.has(cue.scene)
  @spans
    .filter(
      it => it.reaches(cue.position) and (follows_scene or follows.lights.has(it.change.light))
    )
    .map(it => it.change)
}

// The ids of the cues in which `share` has something. A move may have 100,000 spans and 2,000 cues,
// so this doesn't try each with each.
pub fn Outcome.shown_cues(self, follows: Follows) -> Set<Text> {
  claim every id: Text {
    result.has(id) == any change: Change { @shows(follows, id, change) }
  }

  of_scenes = longest(@spans, _ => true)
  of_lights = longest(@spans, span => follows.lights.has(span.change.light))
  shown = @cues.filter((_, cue) => {
    of_lights.any(span => span.reaches(cue.position))
      or (follows.scenes.has(cue.scene) and of_scenes.any(span => span.reaches(cue.position)))
  })

  Set.of(shown.map((id, _) => copy id))
}

// The wanted spans that lie within no other. Those start at different cues, and an outcome's spans
// have at most three starts.
fn longest(spans: [Span], is_wanted: pure fn(Span) -> Bool) -> List<Span> {
  claim every span in result { spans.has(span) and is_wanted(span) }
  claim every span in spans {
    not is_wanted(span) or any other in result { span.is_within(other) }
  }

  var kept = List<Span>()
  for span in spans {
    invariant every it in kept { spans.has(it) and is_wanted(it) }

    if kept.any(other => span.is_within(other)) or not is_wanted(span) { continue }
    kept.retain(other => not other.is_within(span))
    kept.push(span)
  }

  kept
}

// Whether it has a change in one of the cues with these ids. If there's a light, that's of the
// light.
pub fn Outcome.has_any(self, ids: [Text], light: Light?) -> Bool {
  claim result == any id in ids {
    any change: Change {
      @has(id, change) and (light is none or light == change.light)
    }
  }

  spans = @spans.filter(span => light is none or light == span.change.light)
  ids.any(id => @cues.get(id) is some(cue) and spans.any(span => span.reaches(cue.position)))
}

// Whether `touched` has just the scenes and the lights that it changed.
pub spec fn Outcome.has_footprint(self, touched: Follows) -> Bool {
  every scene: Text {
    touched.scenes.has(scene) == any id: Text {
      @cues.get(id)?.scene == scene and any change: Change { @has(id, change) }
    }
  }
    and every light: Light {
      touched.lights.has(light) == any id: Text {
        any change: Change { change.light == light and @has(id, change) }
      }
    }
}

// No other part of someone's follows has to be kept.
pub fn Outcome.footprint(self) -> Follows {
  claim @has_footprint(result)

  cues = @cues.filter((_, cue) => @spans.any(span => span.reaches(cue.position)))
  spans = @spans.filter(span => @cues.any((_, cue) => span.reaches(cue.position)))
  prove every id, cue in @cues {
    every span in @spans { not span.reaches(cue.position) or @has(id, span.change) }
  }

  Follows {
    scenes: Set.of(cues.map((_, cue) => copy cue.scene)),
    lights: Set.of(spans.map(span => span.change.light)),
  }
}

// Version 1 had a list of changes for each run of cues, and `changes` was a position among those.
data ChangedCueV1 { scene: Text, changes: Size }
data OutcomeV1 { cues: Map<Text, ChangedCueV1>, change_lists: List<List<Change>> }
pub OutcomeV1 is store.Row

pub Outcome is store.Row {
  version = 2

  // Each list was a part of the one before it, since a change that has stopped never resumes.
  fn upgrade(take old: OutcomeV1) -> Outcome {
    var cues = Map<Text, ChangedCue>(), ends = Map<Change, Size>()
    for id, cue in old.cues {
      cues[id] = ChangedCue { scene: cue.scene, position: cue.changes }
    }

    for at, changes in old.change_lists {
      for change in changes { ends[change] = at + 1 }
    }

    Outcome { cues, spans: ends.map((change, until) => Span { change, until }) }
  }
}
