import ./samples { describe, five_cues, follow, propose }

// Light 1 goes from 30 to 60 on the heath and in the hovel, and light 2 from 0 to 10 in one cue.
fn sample_effect() -> Effect { propose(1, [(1, 60), (2, 10)]).effect(five_cues()) }

test "a follower is shown their scenes' changes and their lights'" {
  expect describe(follow(["hovel"], []).share(five_cues(), sample_effect()))
    == ["", "", "", "1:30>60", ""]
  expect describe(follow(["hovel"], [2]).share(five_cues(), sample_effect()))
    == ["", "2:0>10", "", "1:30>60", ""]
}

test "only those whose levels would differ are notified" {
  expect follow(["hovel"], []).is_notified(five_cues(), sample_effect())
  expect follow([], [2]).is_notified(five_cues(), sample_effect())
  expect not follow(["court", "dover"], [3]).is_notified(five_cues(), sample_effect())
  expect not Follows {}.is_notified(five_cues(), sample_effect())
}
