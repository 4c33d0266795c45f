// What moving one cue does to the levels on stage.
import ./proposals { Change, next_setting, Span }
import ./tracking { Cue, level_at, Levels, Light, look }

// The cue at position `origin` comes to be at `target`, and the others keep their order.
pub data Move { origin: Size, target: Size }

// Where the cue that's now at `at` was before.
pub fn Move.old_position(self, at: Size) -> Size {
  if at == @target { return @origin }
  if @origin <= at < @target { return at + 1 }
  if @target < at <= @origin { at - 1 } else { at }
}

// Whether the move turns the one cue list into the other.
pub spec fn Move.reorders(self, was: [Cue], now: [Cue]) -> Bool {
  @origin < was.size
    and @target < was.size
    and now.size == was.size
    and every at in 0..now.size { now[at].levels == was[@old_position(at)].levels }
}

// Whether the spans have just the levels in the cue now at `at` that differ from those it had.
spec fn Move.is_true_at(self, spans: [Span], was: [Cue], now: [Cue], at: Size) -> Bool {
  every change: Change {
    (any span in spans { span.change == change and span.reaches(at) })
      == change.leads_to(level_at(now, at, change.light), was, @old_position(at))
  }
}

pub fn Move.spans(self, was: [Cue], now: [Cue]) -> List<Span> {
  proved require @reorders(was, now)
  claim every at in 0..now.size { @is_true_at(result, was, now, at) }

  // The moved cue trades places with the cues that it passes. That makes two runs, and the rest of
  // the list is a third.
  (first, rest) = (min(@origin, @target), max(@origin, @target) + 1)
  second = if @origin < @target { @target } else { @target + 1 }

  // Nothing changes before the first run.
  prove every at in 0..first {
    every light: Light { level_at(now, at, light) == level_at(was, at, light) }
  }

  @spans_in_run(was, now, first, second)
    + @spans_in_run(was, now, second, rest)
    + @spans_in_run(was, now, rest, now.size)
}

// Whether the cues that are now in `from..until` followed each other before the move too.
spec fn Move.is_run(self, from: Size, until: Size) -> Bool {
  every at in from..until { @old_position(at) == @old_position(from) + at - from }
}

// A light can only differ in the first cue of a run, and in those that inherit it from there.
fn Move.spans_in_run(self, was: [Cue], now: [Cue], from: Size, until: Size) -> List<Span> {
  proved require @reorders(was, now), until <= now.size, @is_run(from, until)
  claim every span in result { span.from == from and span.until <= until }
  claim every at in from..until { @is_true_at(result, was, now, at) }

  if from >= until { return [] }
  prove every at in from..until {
    every light: Light { @is_inherited_or_same(was, now, from, at, light) }
  } by {
    tracks_through_run(self, was, now, from, at, light)
  }

  differences(look(was, @old_position(from)), look(now, from))
    .map(change => Span { change, from, until: next_setting(now[..until], from, change.light) })
}

fn differences(one: Levels, other: Levels) -> List<Change> {
  claim every change: Change {
    result.has(change)
      == (change.before == (one.get(change.light) else 0)
        and change.after == (other.get(change.light) else 0)
        and change.before != change.after)
  }

  var levels = copy other
  for light, _ in one {
    if not other.has(light) { levels[light] = 0 }
  }

  prove every light: Light {
    levels.get(light) == (other.get(light) else (if one.has(light) { some(0) } else { none }))
  }

  all = levels.map((light, after) => Change { light, before: one.get(light) else 0, after })
  all.filter(change => change.before != change.after).sorted_by(change => change.light)
}

// A light keeps the before and after that it has at `from`, until a cue sets it in both lists.
spec fn Move.is_inherited_or_same(
  self,
  was: [Cue],
  now: [Cue],
  from: Size,
  at: Size,
  light: Light,
) -> Bool {
  (before, after) = (level_at(was, @old_position(at), light), level_at(now, at, light))
  at < now.size
    and if any later in from + 1..at + 1 { now[later].levels.has(light) } {
      before == after
    } else {
      before == level_at(was, @old_position(from), light) and after == level_at(now, from, light)
    }
}

proof fn tracks_through_run(
  move: Move,
  was: [Cue],
  now: [Cue],
  from: Size,
  at: Size,
  light: Light,
) {
  require move.reorders(was, now), from <= at < now.size, move.is_run(from, at + 1)
  claim move.is_inherited_or_same(was, now, from, at, light)

  if at > from { tracks_through_run(move, was, now, from, at - 1, light) }
}
