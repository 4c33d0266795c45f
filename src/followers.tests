import server/scenarios
import ./stage { show_of_three_cues, show_of_two_lights, with_server }

with scenarios

test "only the show's own scenes can be followed, and following ends with leaving" {
  with_server(() => {
    lear = show_of_two_lights()
    expect lear.bo.put("{lear.path}/follows", `{"scenes":["other"]}`).status() == 400
    lear.follow(lear.bo, [], [1, 1])
    expect lear.bo.get("{lear.path}/follows").body == `{"scenes":[],"lights":[1]}`

    note = lear.post_note(lear.cues[1], [(1, 60)])
    expect lear.ann.delete("{lear.path}/company/bo").status() == 204
    expect lear.ann.get(note).json_at("audience") == "[]"
    expect lear.bo.get("{lear.path}/inbox").status() == 404
  })
}

test "a member can follow 5,000 lights and no more" {
  with_server(() => {
    lear = show_of_three_cues()
    path = "{lear.path}/follows"
    for (count, status) in [(5_000, 200), (5_001, 400)] {
      body = json.object().put("lights", List.filled_by(count, i => i + 1)).finish()
      expect lear.bo.put(path, body).status() == status
      expect lear.bo.get(path).int_at("lights.size") == 5_000
    }
  })
}
