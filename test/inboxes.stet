// An inbox has to take time for what it shows, and not for all that its notices' edits did. This
// tries each way of following a little of the largest move, before and after its cue is cut.
import exec
import json
import settings
import web
import ./driving {
  check_count, create, follow, join, move_to_and_fro, plot_every_light, post_note, seat, send,
  start, within,
}

const moves = 40

// `changes` is how many of a move's they're shown, which are all in the moved cue.
data Follower { name: Text, scenes: List<Text> = [], lights: List<Int> = [], changes: Int }

// Reads all of an inbox's pages, and returns how many changes they have.
fn count_changes(member: web.Client, name: Str, show: Str) -> Int {
  var count = 0, from = ""
  loop {
    page = within(2s, name, member, "GET", "/shows/{show}/inbox?limit=200&from={from}")
    count += page.count(`"after"`)
    from = json.parse(page).at("next").opt_text() else return count
  }
}

fn main() {
  url = settings.url("URL") else panic("URL isn't set")
  var server = start()
  ann = join(url, "ann")
  show = create(ann, "/shows", `{"title":"King Lear"}`)
  scenes =
    [`{"name":"Heath"}`, `{"name":"Court"}`].map(body => create(ann, "/shows/{show}/scenes", body))
  cues = plot_every_light(ann, show, scenes[0], scenes[1])
  followers = [
    Follower { name: "light", lights: [5_000], changes: 1 },
    Follower { name: "lights", lights: List.filled_by(5_000, i => 5_000 + i), changes: 5_000 },
    Follower { name: "scene", scenes: [scenes[0]], changes: 99_999 - 1_000 },
  ]
  members = followers.map(follower => {
    member = join(url, follower.name)
    seat(ann, show, follower.name)
    follow(member, show, follower.scenes, follower.lights)
    member
  })

  // It's older than the moves, so it's behind them in an inbox.
  _ = post_note(ann, show, cues[1_999], 5_000, 1)
  move_to_and_fro(ann, show, cues[0], moves / 2)
  for is_cut in [false, true] {
    if is_cut { _ = send(ann, "DELETE", "/shows/{show}/cues/{cues[0]}") }
    for at, follower in followers {
      of_note = if follower.lights.has(5_000) { 1 } else { 0 }
      expected = of_note + if is_cut { 0 } else { moves * follower.changes }
      if count_changes(members[at], follower.name, show) != expected {
        panic("{follower.name} wasn't shown {expected} changes")
      }
    }
  }

  _ = exec.stop(server, :kill, 0s)
}
