import server/scenarios
import ./stage { found_show, sign_up, with_server }

test "a designer adds and renames scenes, and staff can only read them" with scenarios {
  with_server(() => {
    (ann, bo) = (sign_up("ann"), sign_up("bo"))
    show = found_show(ann, "King Lear")
    expect ann.put("{show}/company/bo", `{"role":"staff"}`).status() == 200
    id = ann.post("{show}/scenes", `{"name":"Heath"}`).text_at("id")
    expect ann.put("{show}/scenes/{id}", `{"name":"Storm"}`).status() == 200
    expect ann.put("{show}/scenes/other", `{"name":"Storm"}`).status() == 404
    expect bo.post("{show}/scenes", `{"name":"Hovel"}`).status() == 403
    expect bo.put("{show}/scenes/{id}", `{"name":"Hovel"}`).status() == 403
    expect bo.get("{show}/scenes").json_at("scenes") == "[\{\"id\":\"{id}\",\"name\":\"Storm\"}]"
  })
}

test "renaming a scene is no edit, and changes no notice or version" with scenarios {
  with_server(() => {
    (lear, note) = stage.show_with_open_note()
    seen = stage.version_json(lear.ann.get(note).text_at("version"))
    expect lear.mark(lear.bo, note, lear.newest_version(lear.bo)) == "204"
    expect lear.ann.put("{lear.path}/scenes/{lear.hovel}", `{"name":"Hut"}`).status() == 200
    expect lear.inbox(lear.bo) == [["2 12:30>70"]] and not lear.is_unread(lear.bo)
    expect lear.history() == ["insert 3 ann", "insert 2 ann", "insert 1 ann"]
    expect lear.ann.post("{note}/apply", seen).status() == 200
  })
}
