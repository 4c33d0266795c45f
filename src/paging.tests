import server/scenarios
import ./stage { show_of_three_cues, with_server }

test "a page's limit is from 1 to 200" with scenarios {
  with_server(() => {
    lear = show_of_three_cues()
    for list in ["inbox", "cues", "history"] {
      for (limit, status) in [(0, 400), (1, 200), (200, 200), (201, 400)] {
        expect lear.bo.get("{lear.path}/{list}?limit={limit}").status() == status
      }
    }
  })
}
