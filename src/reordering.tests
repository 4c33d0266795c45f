import ./following { Follows }
import ./outcomes { Outcome }
import ./samples { cue, describe, five_cues }

fn reorder<T: Copy>(items: [T], move: Move) -> List<T> {
  List.filled_by(items.size, at => copy items[move.old_position(at)])
}

// The changes in each cue, in the new order.
fn changes(was: [Cue], move: Move) -> List<List<Change>> {
  ids = List.filled_by(was.size, at => "{at}")
  outcome = Outcome.of_move(ids, was, reorder(was, move), move)
  ids.map(id => outcome.share(Follows { lights: Set.of([1, 2, 3]) }, id))
}

test "the other cues close up, and make room" {
  expect reorder([0, 1, 2, 3, 4], Move { origin: 1, target: 3 }) == [0, 2, 3, 1, 4]
  expect reorder([0, 1, 2, 3, 4], Move { origin: 3, target: 0 }) == [3, 0, 1, 2, 4]
}

test "the cues that are passed lose or gain what the moved cue sets" {
  expect describe(changes(five_cues(), Move { origin: 2, target: 4 }))
    == ["", "", "2:80>0", "2:80>0", ""]
  expect describe(changes(five_cues(), Move { origin: 2, target: 0 }))
    == ["1:30>0", "2:0>80", "2:0>80", "", ""]
}

test "a light can change in one way where the cue was, and in another where it goes" {
  was = [cue("a", [(1, 10)]), cue("a", []), cue("a", [(1, 50), (2, 5)]), cue("a", [])]
  expect describe(changes(was, Move { origin: 0, target: 2 })) == ["1:10>0", "", "2:0>5", "1:50>10"]
}

// With so few lights and levels, cues often set the same ones.
type Few = Int where 1 <= it <= 3
type FewLevels = List<(Few, Few)>

test "a move changes just the levels that differ in each cue" (
  first: FewLevels,
  rest: List<FewLevels>,
  origin: u8,
  target: u8,
) {
  was = ([first] + rest).map(
    sets => cue("a", sets.map(it => (Light(it.0), tracking.Level(it.1 - 1))))
  )
  move = Move { origin: Int(origin) % was.size, target: Int(target) % was.size }
  var order = List.filled_by(was.size, at => at)
  order.insert(move.target, order.remove(move.origin))
  now = order.map(at => copy was[at])
  expect changes(was, move) == List.filled_by(was.size, at => {
    [1, 2, 3]
      .map(light => Change {
        light,
        before: tracking.level_in(was, order[at], light),
        after: tracking.level_in(now, at, light),
      })
      .filter(change => change.before != change.after)
  })
}
