// What moving one cue does to the levels on stage.
import ./proposals { Change, next_setting, Span }
import ./tracking { Cue, level_at, Levels, Light, look }

// The cue at position `origin` comes to be at `target`, and the others keep their order.
pub data Move { origin: Size, target: Size }

// Where the cue that's now at `at` was before.
pub fn Move.old_position(self, at: Size) -> Size {
  if at == @target { return @origin }
  if @origin <= at < @target { return at + 1 }
  if @target < at <= @origin { at - 1 } else { at }
}

pub fn Move.reorder<T: Copy>(self, items: [T]) -> List<T> {
  require @origin < items.size, @target < items.size

  List.filled_by(items.size, at => copy items[@old_position(at)])
}

// Each level that differs from the one that the same cue had before. `now` is `was`, reordered.
pub fn Move.spans(self, was: [Cue], now: [Cue]) -> List<Span> {
  require @origin < was.size, @target < was.size, now.size == was.size

  // The moved cue trades places with the cues that it passes. That makes two runs, and the rest of
  // the list is a third.
  (first, rest) = (min(@origin, @target), max(@origin, @target) + 1)
  second = if @origin < @target { @target } else { @target + 1 }
  @spans_in_run(was, now, first, second)
    + @spans_in_run(was, now, second, rest)
    + @spans_in_run(was, now, rest, now.size)
}

// The cues in `from..until` followed each other before the move too. So a light can only differ in
// the first of them, and in those that inherit it from there.
fn Move.spans_in_run(self, was: [Cue], now: [Cue], from: Size, until: Size) -> List<Span> {
  require @origin < was.size, @target < was.size, now.size == was.size, until <= now.size

  if from >= until { return [] }
  differences(look(was, @old_position(from)), look(now, from))
    .map(change => Span { change, from, until: next_setting(now[..until], from, change.light) })
}

fn differences(one: Levels, other: Levels) -> List<Change> {
  var levels = copy other
  for light, _ in one {
    if not other.has(light) { levels[light] = 0 }
  }

  all = levels.map((light, after) => Change { light, before: one.get(light) else 0, after })
  all.filter(change => change.before != change.after).sorted_by(change => change.light)
}
