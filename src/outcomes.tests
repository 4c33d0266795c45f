import ./samples { describe, five_cues, propose }
import ./tracking { Light }

const ids: List<Text> = ["a", "b", "c", "d", "e"]

// Light 1 goes from 30 to 60 on the heath and in the hovel, and light 2 from 0 to 10 in one cue.
fn sample() -> Outcome {
  Outcome.of(ids, five_cues(), propose(1, [(1, 60), (2, 10)]).effect(five_cues()))
}

fn follow(scenes: List<Text>, lights: List<Light>) -> Follows {
  Follows { scenes: Set.of(scenes), lights: Set.of(lights) }
}

test "an outcome shows a follower their scenes' changes and their lights'" {
  expect describe(ids.map(id => sample().share(follow(["hovel"], [2]), id)))
    == ["", "2:0>10", "", "1:30>60", ""]
  expect sample().share(follow(["heath"], [1]), "inserted later").is_empty()
}

test "cues with the same changes share a list" {
  expect describe(sample().change_lists) == ["1:30>60 2:0>10", "1:30>60"]
}

test "only the scenes and lights that changed are worth keeping" {
  expect follow(["court", "hovel"], [2, 3]).within(sample().footprint()) == follow(["hovel"], [2])
}
