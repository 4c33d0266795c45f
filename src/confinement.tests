import ./samples { cue, five_cues, propose }

fn describe(restores: [Levels]) -> List<Text> {
  restores.map(levels => levels.map((light, level) => "{light}@{level}").join(" "))
}

test "a light is restored in the first cue after the scene, unless a cue has set it by then" {
  expect describe(restores(propose(1, [(1, 60), (2, 10), (3, 5)]), five_cues()))
    == ["", "", "", "1@30 3@0", ""]
}

test "the last scene needs no restores, and nor does a level that stays the same" {
  expect restores(propose(4, [(1, 60)]), five_cues()).all(levels => levels.is_empty())
  expect restores(propose(1, [(1, 30)]), five_cues()).all(levels => levels.is_empty())
}

test "a scene that's interrupted gets its new level again when it resumes" {
  cues = [cue("heath", [(1, 30)]), cue("court", []), cue("heath", []), cue("hovel", [])]
  proposal = Proposal { ..propose(0, [(1, 60)]), is_confined: true }
  expect describe(restores(proposal, cues)) == ["", "1@30", "1@60", "1@30"]
  expect describe(apply(proposal, cues).map(it => copy it.levels))
    == ["1@60", "1@30", "1@60", "1@30"]
}

test "a proposal that isn't confined is written into its own cue alone" {
  expect describe(apply(propose(2, [(1, 60)]), five_cues()).map(it => copy it.levels))
    == ["1@30", "", "2@80 1@60", "", "1@30"]
}

test "a later proposal tracks through the cues that only inherited an earlier one" {
  first = Proposal { ..propose(1, [(1, 60)]), is_confined: each(false, true) }
  applied = apply(first, five_cues())
  expect samples.describe(propose(1, [(1, 90)]).effect(applied))
    == ["", "1:60>90", "1:60>90", if first.is_confined { "" } else { "1:60>90" }, ""]
}

test "a light that a replaced cue no longer sets is restored like any other" {
  proposal = Proposal { ..propose(2, [(3, 5)]), is_confined: true, replaces: true }
  expect describe(apply(proposal, five_cues()).map(it => copy it.levels))
    == ["1@30", "", "3@5", "2@80 3@0", "1@30"]
}
