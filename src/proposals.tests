import ./samples { describe, five_cues, propose }

test "a change is inherited until a cue sets the light, even to the level that it had" {
  expect describe(propose(1, [(2, 10), (1, 60)]).effect(five_cues()))
    == ["", "1:30>60 2:0>10", "1:30>60", "1:30>60", ""]
}

test "a change that no cue undoes lasts to the end of the show" {
  expect describe(propose(2, [(2, 0)]).effect(five_cues()))
    == ["", "", "2:80>0", "2:80>0", "2:80>0"]
}

test "proposing the level that a light already has changes nothing" {
  expect propose(1, [(1, 30), (3, 0)]).effect(five_cues()).all(changes => changes.is_empty())
}

test "a confined proposal changes only its own scene" {
  confined = Proposal { ..propose(1, [(1, 60)]), is_confined: true }
  expect describe(confined.effect(five_cues())) == ["", "1:30>60", "1:30>60", "", ""]
}

test "a light that a replaced cue no longer sets goes to the level that the cue inherits" {
  expect describe(Proposal { ..propose(0, [(3, 5)]), replaces: true }.effect(five_cues()))
    == ["1:30>0 3:0>5", "1:30>0 3:0>5", "1:30>0 3:0>5", "1:30>0 3:0>5", "3:0>5"]

  // The last cue sets the level that it would inherit.
  emptied = Proposal { ..propose(4, []), replaces: true }
  expect emptied.effect(five_cues()).all(changes => changes.is_empty())
}
