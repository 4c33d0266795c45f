import json
import tasks
import server/members
import server/rules
import server/saved_state
import server/scenarios
import ./main
import ./stage { found_show, sign_up, with_server }

with scenarios

test "a designer adds someone to the company, who can then see the show until they leave" {
  with_server(() => {
    (ann, bo) = (sign_up("ann"), sign_up("bo"))
    show = found_show(ann, "King Lear")
    expect bo.get("{show}/company").status() == 404
    expect ann.put("{show}/company/nobody", `{"role":"staff"}`).status() == 404
    expect ann.put("{show}/company/bo", `{"role":"staff"}`).status() == 200
    expect bo.get("/shows").text_at("shows.0.title") == "King Lear"
    expect bo.get("{show}/company").json_at("company")
      == `[{"name":"ann","role":"designer"},{"name":"bo","role":"staff"}]`

    expect bo.put("{show}/company/bo", `{"role":"designer"}`).status() == 403
    expect bo.delete("{show}/company/ann").status() == 403
    expect bo.delete("{show}/company/bo").status() == 204
    expect bo.get("/shows").int_at("shows.size") == 0
  })
}

test "when a show's two designers leave at once, one has to stay" {
  with_server(() => {
    designers = [sign_up("ann"), sign_up("bo")]
    show = found_show(designers[0], "King Lear")
    expect designers[0].put("{show}/company/ann", `{"role":"staff"}`).status() == 409
    expect designers[0].put("{show}/company/bo", `{"role":"designer"}`).status() == 200
    statuses = simulate(only: [], () => {
      tasks.map_index(2, i => designers[i].delete("{show}/company/{designers[i].name}").status())
    })

    expect statuses.sorted() == [204, 409]
  })
}

test "an email address is refused as a name, since no designer could add it to a show" {
  with_server(() => {
    login = `{"name":"bo@theater.example","password":"a long password"}`
    reply = scenarios.anonymous().post("/join", login)
    expect reply.status() == 400 and reply.text_at("error") == "bad_name"
    expect scenarios.anonymous().post("/login", login).status() == 401
  })
}

// Starts the server on data from when an email address was accepted as a name.
fn serve_older_account() -> u8 {
  with saved_state.Store = database.open() {
    password = members.hash_password("bo@theater.example password", database)
    database.change(rules.no_caller(), (_, tx) => {
      _ = members.add_account(edit tx, "bo@theater.example", password, database)
    })
  }

  main.main()
}

test "an older account that's named by an address can be demoted and removed, but not added" {
  scenarios.run(
    () => serve_older_account() catch e { panic("{e}") },
    () => {
      (ann, bo) = (sign_up("ann"), stage.log_in("bo@theater.example"))
      show = found_show(bo, "King Lear")
      seat = "{show}/company/bo@theater.example"
      expect bo.put("{show}/company/ann", `{"role":"designer"}`).status() == 200
      expect ann.put(seat, `{"role":"staff"}`).status() == 200
      expect ann.delete(seat).status() == 204
      expect bo.get("{show}/company").status() == 404
      expect ann.put(seat, `{"role":"staff"}`).status() == 404
    },
  )
}

// Any text, or a character that has a meaning in an address or a path.
type NamePiece = any_text(Text) | word | at_sign | sign(Sign)
type Sign = Char where it is '.' | '/' | '%' | '?' | '#' | '+' | ' '
type NamePieces = List<NamePiece> where it.size <= 4

fn NamePiece.spelling(self) -> Text {
  match self {
    :any_text(text) => text
    :word => "Zoë"
    :at_sign => "@"
    :sign(sign) => "{sign}"
  }
}

test "whoever can sign up can be added to a show, be removed and leave" (pieces: NamePieces) {
  with_server(() => {
    name = pieces.map(piece => piece.spelling()).join("")
    login = json.object().put("name", name).put("password", "a long password").finish()
    joined = scenarios.anonymous().post("/join", login)
    is_plain = not pieces.is_empty() and pieces.all(piece => piece is :word)
    if joined.status() == 400 and not is_plain { return }

    (ann, member) = (sign_up("ann"), scenarios.as_user("member").with_login(joined))
    company = found_show(ann, "King Lear") + "/company"
    seat = "{company}/{name.percent_encode()}"
    for remover in [ann, member] {
      expect ann.put(seat, `{"role":"staff"}`).status() == 200
      expect member.get(company).status() == 200
      expect remover.delete(seat).status() == 204
      expect member.get(company).status() == 404
    }
  })
}

test "a new role leaves a member's follows and inbox as they were" {
  with_server(() => {
    lear = stage.show_of_three_cues()
    expect lear.set_levels(0, [(12, 40)]) == 200
    note = lear.post_note(lear.cues[0], [(12, 70)])
    expect lear.mark(lear.bo, note, lear.newest_version(lear.bo)) == "204"
    expect lear.inbox(lear.bo) == [["2 12:40>70"], ["2 12:30>40"]]
    (follows, inbox) = (lear.bo.get("{lear.path}/follows"), lear.bo.get("{lear.path}/inbox"))
    expect inbox.json_at("notices.0.is_unread") == "false"
    expect inbox.json_at("notices.1.is_unread") == "true"
    for role in [`{"role":"designer"}`, `{"role":"staff"}`] {
      expect lear.ann.put("{lear.path}/company/bo", role).status() == 200
      expect lear.bo.get("{lear.path}/follows").body == follows.body
      expect lear.bo.get("{lear.path}/inbox").body == inbox.body
    }
  })
}
