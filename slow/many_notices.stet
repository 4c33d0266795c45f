// Followers with 400,000 unread notices, on the built server.
import exec
import json
import settings
import tasks
import web
import ../test/driving {
  check_count, create, follow, join, levels, plot_every_light, post_note, seat, send, start, timed,
  within,
}

const cue_count = 8
const edits_per_cue = 50_000

data Show { id: Text, scene: Text, cues: List<Text> }

fn set_level(ann: web.Client, show: Show, at: Size, level: Int) {
  body = json.object().put("levels", levels(at + 1, 1, level)).finish()
  _ = send(ann, "PATCH", "/shows/{show.id}/cues/{show.cues[at]}", body)
}

// Cue n sets light n. Bo is told of every edit, and Cy of those of light 1.
fn edit_very_often(ann: web.Client, bo: web.Client, cy: web.Client) -> Show {
  id = create(ann, "/shows", `{"title":"King Lear"}`)
  scene = create(ann, "/shows/{id}/scenes", `{"name":"Heath"}`)
  cues = List.filled_by(cue_count, at => {
    cue = json.object()
      .put("number", at + 1)
      .put("scene", scene)
      .put("levels", levels(at + 1, 1, 1))
    create(ann, "/shows/{id}/cues", cue.finish())
  })

  for name in ["bo", "cy"] { seat(ann, id, name) }
  follow(bo, id, [scene], [])
  follow(cy, id, [], [1])
  show = Show { id, scene, cues }
  _ = tasks.map_index(cue_count, at => {
    for done in 0..edits_per_cue { set_level(ann, show, at, 2 + done % 2) }
  })

  show
}

fn count_notices(member: web.Client, show: Str) -> Int {
  var count = 0, from = ""
  loop {
    page = json.parse(send(member, "GET", "/shows/{show}/inbox?limit=200&from={from}"))
    count += page.at("notices").items().count()
    from = page.at("next").opt_text() else return count
  }
}

// Runs `work` while Di writes to a show of her own, which she goes on doing for `duration`.
fn beside_other_writes<E>(di: web.Client, duration: Duration, work: concurrent fn() fails E) {
  other = create(di, "/shows", `{"title":"Hamlet"}`)
  _ = tasks.map_index(2, side => if side == 0 {
    work()
  } else {
    began = Clock.monotonic()
    var longest = 0s
    while Clock.monotonic() - began < duration {
      sent = Clock.monotonic()
      follow(di, other, [], [1])
      longest = max(longest, Clock.monotonic() - sent)
    }

    Console.print("the longest write to another show: {longest.ms()} ms")
    if longest > 2s { panic("a write to another show waited over 2 seconds") }
  })
}

// However long the cue list is now, they take little time to pass over.
fn check_sees_past_gone_notices(ann: web.Client, bo: web.Client, show: Show) {
  follow(bo, show.id, [], [])
  cues = plot_every_light(ann, show.id, show.scene, show.scene)
  follow(bo, show.id, [], [1])
  note = post_note(ann, show.id, cues[1_999], 1, 50)
  inbox = within(5s, "an inbox of notices that have gone", bo, "GET", "/shows/{show.id}/inbox")
  check_count(inbox, "\"id\":\"{note}\"", 1)
  check_count(inbox, `"version"`, 1)
}

fn check_is_outsider(member: web.Client, show: Str) {
  if member.send("/shows/{show}/cues", web.Request {}).status() != 404 {
    panic("someone who has left can still read the cues")
  }
}

fn main() {
  url = settings.url("URL") else panic("URL isn't set")
  var server = start()
  (ann, bo, cy, di) = (join(url, "ann"), join(url, "bo"), join(url, "cy"), join(url, "di"))

  show = edit_very_often(ann, bo, cy)
  inbox: Url = "/shows/{show.id}/inbox"
  beside_other_writes(di, 5s, () => {
    _ = within(2s, "removing Bo", ann, "DELETE", "/shows/{show.id}/company/bo")
    check_is_outsider(bo, show.id)
    seat(ann, show.id, "bo")
    follow(bo, show.id, [show.scene], [])
    check_count(timed("his new inbox", bo, "GET", inbox), `"version"`, 0)
  })

  _ = exec.stop(server, :kill, 0s)
  server = start()
  beside_other_writes(di, 60s, () => {
    check_count(timed("his inbox after a kill", bo, "GET", inbox), `"version"`, 0)
    if count_notices(cy, show.id) != edits_per_cue { panic("Cy's notices changed") }
    set_level(ann, show, cue_count - 1, 50)
  })

  told = send(bo, "GET", inbox)
  check_count(told, `"version"`, 1)
  check_count(told, `"light":8,"before":3,"after":50`, 1)

  emptied = edit_very_often(ann, bo, cy)
  for cue in emptied.cues { _ = send(ann, "DELETE", "/shows/{emptied.id}/cues/{cue}") }
  check_sees_past_gone_notices(ann, bo, emptied)
  beside_other_writes(di, 5s, () => {
    _ = within(2s, "Bo's leaving", bo, "DELETE", "/shows/{emptied.id}/company/bo")
    check_is_outsider(bo, emptied.id)
  })

  _ = exec.stop(server, :kill, 0s)
}
