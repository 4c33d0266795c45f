// Takes generated steps on both the server and the plain model, and compares them after each one.
import json
import server/scenarios { Reply, TestClient, kill, start }
import ./model {
  Difference, LightNumber, ModelCue, ModelFollows, ModelMember, ModelNote, SceneNumber,
}
import ./stage { id_in, Rehearsal, version_json, with_server }

// With so few lights and levels, steps often meet, and often propose the level that a light has.
type Third = Int where 0 <= it < 3
type Sets = List<(LightNumber, Third)> where it.size <= 3
type Pick = Int where 0 <= it < 60  // chooses a cue or a note, modulo how many there are

// These are in the order of an audience.
type Member = ann | bo | cy

// An edit's Bool says whether it's confined.
type Step =
  | insert(Pick, SceneNumber, Sets, Bool)
  | rewrite(Pick, SceneNumber, Sets, Bool)
  | cut(Pick, Bool)
  | renumber(Third)
  | set_number(Pick, Pick)
  | move(Pick, Pick)
  | follow(Member, ModelFollows)
  | read(Member, Pick)
  | misread(Member, Pick)
  | read_late(Member, Pick)
  | leave_and_return
  | post(Pick, (LightNumber, Third), Sets)
  | confine(Pick)
  | apply(Pick)
  | apply_version(Pick, Pick)
  | withdraw(Pick)
  | crash

type Steps = List<Step> where it.size <= 12

// What reading a note shows, apart from the cues' numbers, labels and scenes.
data Reading { differences: List<Difference>, audience: List<Member> }

// What a version stands for, in which the order of the cues doesn't count.
fn Reading.unordered(self) -> Reading { Reading { ..self, differences: @differences.sorted() } }

data ModelNotice { path: Text, status: Text, differences: List<Difference>, is_unread: Bool }

// A notice as a member was once shown it, which they may mark at any time afterward. `differences`
// is sorted.
data Sighting { member: Member, path: Text, version: Text, differences: List<Difference> }

// The numbers are in thousandths. `cue` is none once it's cut.
data ModelEntry {
  path: Text,
  kind: Text,
  is_confined: Bool,
  note: Text?,
  cue: Text?,
  number: Int,
  old_number: Int?,
  old_levels: List<(Int, Int)>,
  reading: Reading,
}

// `notes` has the open notes, and `posted` has the paths of all notes and edits. Those and
// `entries` are oldest first. `versions` has each one that a note has had, by its path.
type Run {
  lear: Rehearsal,
  cues: List<ModelCue>,
  notes: List<ModelNote> = [],
  posted: List<Text> = [],
  entries: List<ModelEntry> = [],
  members: List<ModelMember> = List.filled(3, ModelMember {}),
  versions: Map<Text, List<(Text, Reading)>> = Map(),
  sightings: List<Sighting> = [],
}

fn to_pairs(sets: [(LightNumber, Third)]) -> List<(Int, Int)> {
  Map.of(sets, ((light, third)) => (Int(light), third * 30)).into_list()
}

fn decimal(thousandths: Int) -> Text { "{thousandths / 1000}.{(thousandths % 1000).zero_pad(3)}" }

fn is_edit(path: Str) -> Bool { path.contains("/history/") }

fn Run.scene_id(self, scene: SceneNumber) -> Text { [@lear.court, @lear.heath, @lear.hovel][scene] }

fn Run.client(self, member: Member) -> TestClient { [@lear.ann, @lear.bo, @lear.cy][Int(member)] }

// Returns a free number, just before the cue at `at` or else after the last.
fn Run.number_before(self, at: Int) -> Int {
  low = @cues.get(at - 1)?.number else 0
  (low + (@cues.get(at)?.number else (low + 200_000))) / 2
}

// Those in the cues that are left, in the order that the cues have now.
fn Run.remaining(self, differences: [Difference]) -> List<Difference> {
  @cues.flat_map(cue => differences.filter(it => it.0 == cue.id))
}

// What the model says a member is told of a note or an edit.
fn Run.notice(self, member: Member, path: Text) -> ModelNotice? {
  ModelMember { follows, read, kept } = @members[Int(member)]
  notice = if @notes.first_where(note => note.path == path) is some(note) {
    differences = model.differences(@cues, note, follows)
    is_unread = read.get(path) != differences.sorted()
    ModelNotice { path, status: "open", differences, is_unread }
  } else {
    differences = @remaining(try kept.get(path))
    ModelNotice {
      path,
      status: if is_edit(path) { "edit" } else { "applied" },
      differences,
      is_unread: true,
    }
  }

  if notice.differences.is_empty() { none } else { notice }
}

fn Run.notices(self, member: Member) -> List<ModelNotice> {
  @posted.reversed().filter_map(path => @notice(member, path))
}

fn Run.reading_by(self, differences: fn(ModelFollows) -> List<Difference>) -> Reading {
  Reading {
    differences: differences(ModelFollows { lights: [1, 2, 3] }),
    audience: Member.all.filter(
      member => not differences(@members[Int(member)].follows).is_empty()
    ),
  }
}

fn Run.reading(self, note: ModelNote) -> Reading {
  @reading_by(follows => model.differences(@cues, note, follows))
}

fn levels_of(cue: ModelCue) -> List<(Int, Int)> { Map.of_pairs(cue.sets).into_list().sorted() }

// Call it before the model's cues are changed.
fn Run.new_entry(
  self,
  kind: Str,
  cue: ModelCue,
  is_confined: Bool,
  reading: Reading,
) -> ModelEntry {
  was = @cues.first_where(it => it.id == cue.id)
  ModelEntry {
    path: @lear.newest_entry(),
    kind,
    is_confined,
    note: none,
    cue: cue.id,
    number: cue.number,
    old_number: if kind == "move" { was?.number } else { none },
    old_levels: was.map(it => levels_of(it)) else [],
    reading,
  }
}

fn Run.apply(edit self, at: Int, body: Str) {
  note = @notes.remove(at)
  for edit member in @members {
    member.kept[note.path] = model.differences(@cues, note, member.follows)
  }

  expect @lear.ann.post("{note.path}/apply", body).status() == 200
  cue = @cues.first_where(it => it.id == note.cue) else panic("an open note has a cue")
  entry = @new_entry("note", cue, note.is_confined, @reading(note))
  @entries.push(ModelEntry { ..entry, note: id_in(note.path) })
  @cues = model.applied(@cues, note)
}

// Call it once the server has made the edit, with the cues that the edit leads to unless it's
// confined. `cue` is the one that was edited.
fn Run.take_edit(edit self, kind: Str, cue: ModelCue, unconfined: [ModelCue], is_confined: Bool) {
  edited = if is_confined { model.confined(@cues, unconfined, cue.scene) } else { copy unconfined }
  reading = @reading_by(follows => model.edit_differences(@cues, edited, follows))
  entry = @new_entry(kind, cue, is_confined, reading)
  for edit member in @members {
    member.kept[entry.path] = model.edit_differences(@cues, edited, member.follows)
  }

  @posted.push(entry.path)
  @entries.push(entry)
  @cues = edited
}

fn Run.renumber(edit self, first: Int) {
  expect @lear.ann.post("{@lear.path}/renumber", "\{\"first\":{first},\"step\":100}").status()
    == 204
  for at, edit cue in @cues { cue.number = (first + 100 * at) * 1000 }
}

fn Run.take_step(edit self, step: Step) {
  (ann, path) = (copy @lear.ann, copy @lear.path)
  match step {
    :insert(pick, scene, sets, is_confined) => {
      at = pick % (@cues.size + 1)
      number = @number_before(at)
      body = stage.cue_json(decimal(number), @scene_id(scene), to_pairs(sets))
      id = ann.post("{path}/cues", stage.confined(body, is_confined)).text_at("id")
      cue = ModelCue { id, number, scene, sets: to_pairs(sets) }
      @take_edit("insert", cue, @cues[..at] + [cue] + @cues[at..], is_confined)
    }
    :rewrite(pick, scene, sets, is_confined) => if not @cues.is_empty() {
      at = pick % @cues.size
      cue = ModelCue { ..@cues[at], scene, sets: to_pairs(sets) }
      body = stage.cue_json(decimal(cue.number), @scene_id(scene), cue.sets)
      expect ann.patch("{path}/cues/{cue.id}", stage.confined(body, is_confined)).status() == 200
      if Map.of_pairs(cue.sets) == Map.of_pairs(@cues[at].sets) {
        @cues[at] = cue
      } else {
        @take_edit("change", cue, @cues[..at] + [cue] + @cues[at + 1..], is_confined)
      }
    }
    :cut(pick, is_confined) => if not @cues.is_empty() {
      at = pick % @cues.size
      has_note = @notes.any(note => note.cue == @cues[at].id)
      body = if is_confined { `{"is_confined":true}` } else { "" }
      expect ann.call("DELETE", "{path}/cues/{@cues[at].id}", body).status()
        == if has_note { 409 } else { 204 }
      if not has_note {
        @take_edit("cut", @cues[at], @cues[..at] + @cues[at + 1..], is_confined)
      }
    }
    :renumber(third) => @renumber(100 + third * 100)
    :set_number(pick, gap) => if not @cues.is_empty() {
      (at, before) = (pick % @cues.size, gap % (@cues.size + 1))
      number = @number_before(before)
      stays = before == at or before == at + 1
      body = "\{\"number\":{decimal(number)},\"label\":\"Was {@cues[at].number}\"}"
      expect ann.patch("{path}/cues/{@cues[at].id}", body).status() == if stays { 200 } else { 409 }
      if stays { @cues[at].number = number }
    }
    :move(pick, gap) => if not @cues.is_empty() {
      at = pick % @cues.size
      cue = ModelCue { ..@cues[at], number: @number_before(gap % (@cues.size + 1)) }
      body = "\{\"number\":{decimal(cue.number)}}"
      expect ann.post("{path}/cues/{cue.id}/move", body).status() == 200
      moved = (@cues[..at] + [cue] + @cues[at + 1..]).sorted_by(it => it.number)
      if moved[at].id == cue.id { @cues = moved } else { @take_edit("move", cue, moved, false) }
    }
    :follow(member, follows) => {
      @lear.follow(
        @client(member),
        follows.scenes.map(scene => @scene_id(scene)),
        follows.lights.map(light => Int(light)),
      )
      @members[Int(member)].follows = follows
    }
    :read(member, pick) => {
      notices = @notices(member)
      if notices.is_empty() { return }
      at = pick % notices.size
      version = @client(member).get("{path}/inbox").text_at("notices.{at}.version")
      expect @lear.mark(@client(member), notices[at].path, version) == "204"
      @members[Int(member)].read[notices[at].path] = notices[at].differences.sorted()
      _ = @members[Int(member)].kept.swap_remove(notices[at].path)
    }
    :misread(member, pick) => {
      note = copy @posted[pick % @posted.size]
      is_markable = @notes.any(it => it.path == note) or @notice(member, note) is not none
      refusal = if is_edit(note) { "404 not_found" } else { "409 note_closed" }
      expect @lear.mark(@client(member), note, "another")
        == if is_markable { "204" } else { refusal }
    }
    :read_late(member, pick) => {
      seen =
        @sightings.filter(it => it.member == member and @notes.any(note => note.path == it.path))
      if seen.is_empty() { return }
      Sighting { path: note, version, differences, .. } = seen[pick % seen.size]
      expect @lear.mark(@client(member), note, version) == "204"
      if @notice(member, note)?.differences.sorted() == differences {
        @members[Int(member)].read[note] = differences
      }
    }
    :leave_and_return => {
      expect @lear.bo.delete("{path}/company/bo").status() == 204
      expect ann.put("{path}/company/bo", `{"role":"staff"}`).status() == 200
      follows = copy @members[Int(Member.bo)].follows
      @members[Int(Member.bo)] = ModelMember {}
      @compare()
      @take_step(:follow(:bo, follows))
    }
    :post(pick, first, rest) => if not @cues.is_empty() {
      (cue, sets) = (copy @cues[pick % @cues.size].id, to_pairs([first] + rest))
      note = ModelNote { path: @lear.post_note(cue, sets), cue, sets }
      @posted.push(note.path)
      @notes.push(note)
    }
    :confine(pick) => if not @notes.is_empty() {
      edit note = @notes[pick % @notes.size]
      expect ann.post("{note.path}/confine", "").status() == 200
      note.is_confined = true
    }
    :apply(pick) => if not @notes.is_empty() { @apply(pick % @notes.size, "") }
    :apply_version(pick, which) => if not @notes.is_empty() {
      note = copy @notes[pick % @notes.size]
      versions = copy @versions[note.path]
      (version, reading) = versions[which % versions.size]
      if reading == @reading(note).unordered() {
        @apply(pick % @notes.size, version_json(version))
      } else {
        expect ann.post("{note.path}/apply", version_json(version)).text_at("error") == "stale_note"
      }
    }
    :withdraw(pick) => if not @notes.is_empty() {
      expect ann.post("{@notes.remove(pick % @notes.size).path}/withdraw", "").status() == 200
    }
    :crash => {
      kill()
      start([])
    }
  }
}

fn read_levels(holder: json.Node, field: Str = "levels") -> List<(Int, Int)> {
  holder.at(field).items().map(entry => (entry.at("light").int(), entry.at("level").int()))
}

data Tag { id: Text, number: F64, label: Text, scene: Text }

fn read_tag(cue: json.Node) -> Tag {
  Tag {
    id: cue.at("id").text(),
    number: cue.at("number").float(),
    label: cue.at("label").text(),
    scene: cue.at("scene").text(),
  }
}

fn read_differences(holder: json.Node) -> List<Difference> {
  var found = List<Difference>()
  for affected in holder.at("affected").items() {
    for change in affected.at("changes").items() {
      cue = affected.at("cue").at("id").text()
      found.push(
        (cue, change.at("light").int(), change.at("before").int(), change.at("after").int())
      )
    }
  }

  found
}

fn Run.compare(edit self) {
  listed = json.parse(@lear.bo.get("{@lear.path}/cues").body)
  expect listed.at("cues").items().map(cue => (Text(cue.at("id").text()), read_levels(cue)))
    == @cues.map(cue => (copy cue.id, levels_of(cue)))

  for note in copy @notes { @compare_note(note) }
  tags = listed.at("cues").items().map(read_tag)
  for member in Member.all { @compare_inbox(member, tags) }
  @compare_history(tags)
}

fn Run.compare_note(edit self, note: ModelNote) {
  reply = @lear.bo.get(note.path)
  expect reply.text_at("note.cue.id") == note.cue
  reading = @reading(note)
  expect reply.json_at("audience") == json.encode(reading.audience.map(member => Text(member.name)))
  expect read_differences(json.parse(reply.body).root()) == reading.differences

  version = reply.text_at("version")
  edit versions = @versions.get_or_insert(note.path, [])
  for (earlier, shown) in versions {
    expect (version == earlier) == (reading.unordered() == shown)
  }

  versions.push_unique((version, reading.unordered()))

  thread = json.parse(@lear.bo.get("{note.path}/thread").body)
  expect thread.at("restores")
      .items()
      .map(it => (Text(it.at("cue").at("id").text()), read_levels(it)))
    == model.restores(@cues, note)
}

// Its cues have to be among `tags`, which are those of the cue list as it is now.
fn Run.read_notice(self, notice: json.Node, tags: [Tag]) -> ModelNotice {
  for affected in notice.at("affected").items() { expect tags.has(read_tag(affected.at("cue"))) }
  (note, entry) = (notice.at("note"), notice.at("edit"))
  expect note.has_value() != entry.has_value()
  ModelNotice {
    path: if note.has_value() {
      "{@lear.path}/notes/{note.at("id").text()}"
    } else {
      "{@lear.path}/history/{entry.at("id").text()}"
    },
    status: if note.has_value() { note.at("status").text() } else { "edit" },
    differences: read_differences(notice),
    is_unread: notice.at("is_unread").bool(),
  }
}

// Ann reads pages of one notice, Bo of two, and Cy of three.
fn Run.compare_inbox(edit self, member: Member, tags: [Tag]) {
  limit = Int(member) + 1
  expected = @notices(member)
  var from = ""
  for page in 0..max(expected.size.ceil_div(limit), 1) {
    inbox = json.parse(@client(member).get("{@lear.path}/inbox?limit={limit}&from={from}").body)
    notices = inbox.at("notices").items().map(notice => @read_notice(notice, tags))
    rest = expected[page * limit..]
    expect notices == rest.first_items(limit)
    for at, notice in notices {
      version = Text(inbox.at("notices").item(at).at("version").text())
      @sightings.push_unique(Sighting {
        member,
        path: notice.path,
        version,
        differences: notice.differences.sorted(),
      })
    }

    from = inbox.at("next").opt_text() else ""
    expect from.is_empty() == (rest.size <= limit)
  }
}

fn in_thousandths(number: F64) -> Int {
  (number * 1000.0).round().to_int() else panic("it's under 100,000")
}

fn Run.read_entry(self, id: Str, tags: [Tag]) -> ModelEntry {
  path = "{@lear.path}/history/{id}"
  entry = json.parse(@lear.bo.get(path).body)
  for affected in entry.at("affected").items() { expect tags.has(read_tag(affected.at("cue"))) }
  if entry.at("cue").has_value() { expect tags.has(read_tag(entry.at("cue"))) }
  ModelEntry {
    path,
    kind: entry.at("kind").text(),
    is_confined: entry.at("is_confined").bool(),
    note: entry.at("note").opt_text(),
    cue: entry.at("cue").at("id").opt_text(),
    number: in_thousandths(entry.at("number").float()),
    old_number: entry.at("old_number").opt_float().map(in_thousandths),
    old_levels: read_levels(entry.root(), "old_levels"),
    reading: Reading {
      differences: read_differences(entry.root()),
      audience: entry.at("audience")
        .items()
        .map(it => Member.from_name(it.text()) else panic("a stranger")),
    },
  }
}

fn Run.compare_history(self, tags: [Tag]) {
  ids = @cues.map(cue => copy cue.id)
  var expected = @entries.reversed()
  for edit entry in expected {
    if entry.cue is some(id) and not ids.has(id) { entry.cue = none }
    entry.reading.differences = @remaining(entry.reading.differences)
  }

  expect Listing.history.ids_on(@page(:history)).map(id => @read_entry(id, tags)) == expected
  for light in 1..=3 {
    @compare_filter("light={light}", expected, it => it.1 == light)
  }

  for at, id in ids {
    light = at % 3 + 1
    @compare_filter("cue={id}", expected, it => it.0 == id)
    @compare_filter("cue={id}&light={light}", expected, it => it.0 == id and it.1 == light)
  }
}

// This reads a page of two entries, and then the rest.
fn Run.compare_filter(self, query: Str, entries: [ModelEntry], is_wanted: fn(Difference) -> Bool) {
  first = @page(:history, "{query}&limit=2")
  var found = Listing.history.ids_on(first)
  if json.parse(first.body).at("next").opt_text() is some(from) {
    found += Listing.history.ids_on(@page(:history, "{query}&from={from}"))
  }

  expect found
    == entries.filter(entry => entry.reading.differences.any(is_wanted)).map(it => id_in(it.path))
}

// The lists that come in pages and that a step can change.
table Listing | route: Str | field: Str {
  cues        | "cues"     | "cues"
  notes       | "notes"    | "notes"
  inbox       | "inbox"    | "notices"
  history     | "history"  | "entries"
}

fn Run.page(self, listing: Listing, query: Str = "") -> Reply {
  @lear.ann.get("{@lear.path}/{listing.route}?{query}")
}

fn Listing.ids_on(self, page: Reply) -> List<Text> {
  json.parse(page.body).at(@field).items().map(item => {
    if self != :inbox { return Text(item.at("id").text()) }
    Text(item.at(if item.at("note").has_value() { "note" } else { "edit" }).at("id").text())
  })
}

// Ann reads each list's first page before the step, and the rest after it. She has to get whatever
// was in the list throughout, once and in order, apart from a cue that the step moves.
fn Run.take_step_between_pages(edit self, step: Step) {
  begun = Listing.all.map(listing => (listing, @page(listing), @page(listing, "limit=2")))
  moved = if step is :move(pick, _) and not @cues.is_empty() {
    some(copy @cues[pick % @cues.size].id)
  } else {
    none
  }

  @take_step(step)
  for (listing, whole, first) in begun {
    from = Text(json.parse(first.body).at("next").opt_text() else continue)
    (before, after) = (listing.ids_on(whole), listing.ids_on(@page(listing)))
    rest = @page(listing, "from={from}")
    lasting = before.filter(id => after.has(id) and moved != id)
    expect (listing.ids_on(first) + listing.ids_on(rest)).filter(id => lasting.has(id)) == lasting
  }
}

// A show with four cues, numbered 100 to 400.
fn Run.new() -> Run {
  var run = Run { lear: stage.assemble(), cues: [] }
  insertions: List<Step> = [
    :insert(0, 0, [(1, 1)], false),
    :insert(1, 1, [], false),
    :insert(2, 1, [(2, 2)], false),
    :insert(3, 2, [], false),
  ]
  for step in insertions { run.take_step(step) }
  run.renumber(100)
  run
}

test "the server agrees with a plain model of a show" (
  follows: [ModelFollows; 2],
  notes: [(Pick, (LightNumber, Third)); 2],
  steps: Steps,
) with scenarios {
  set_time_limit(5m)
  with_server(() => {
    var run = Run()

    // Every run begins with followers, open and applied notes, and read marks, so that its steps
    // have something to disturb. Ann follows every light, and is told of the last note whatever the
    // others are.
    opening: List<Step> = [
      :follow(:ann, ModelFollows { lights: [1, 2, 3] }),
      :follow(:bo, follows[0]),
      :follow(:cy, follows[1]),
      :post(notes[0].0, notes[0].1, []),
      :post(1, (3, 1), []),
      :apply(1),
      :post(notes[1].0, notes[1].1, []),
      :post(1, (1, 2), []),
      :read(:ann, 0),
      :read(:bo, 0),
    ]
    for step in opening { run.take_step(step) }
    run.compare()
    for step in steps {
      run.take_step_between_pages(step)
      run.compare()
    }
  })
}

test "the server agrees with the model through a run of moves" (
  follows: ModelFollows,
  sets: [Sets; 3],
  moves: [(Pick, Pick); 4],
) with scenarios {
  set_time_limit(5m)
  with_server(() => {
    var run = Run()
    for at, levels in sets { run.take_step(:insert(2 * at + 1, at, levels, false)) }
    opening: List<Step> = [
      :follow(:ann, ModelFollows { lights: [1, 2, 3] }),
      :follow(:bo, follows),
      :post(0, (3, 1), []),
      :post(2, (1, 2), []),
      :confine(1),
      :read(:ann, 0),
      :read(:ann, 1),
    ]
    for step in opening { run.take_step(step) }
    run.compare()
    for (pick, gap) in moves {
      run.take_step_between_pages(:move(pick, gap))
      run.compare()
    }
  })
}

test "the server agrees with the model whichever versions are marked, as a notice comes and goes" (
  picks: [Pick; 4],
) with scenarios {
  set_time_limit(5m)
  with_server(() => {
    var run = Run()
    run.take_step(:post(0, (3, 1), []))

    // Bo is shown one part of the note, then another, then none, and then the first again.
    follows: List<List<SceneNumber>> = [[0], [1], [], [0]]
    for at, scenes in follows {
      steps: List<Step> = [
        :follow(:bo, ModelFollows { scenes }),
        :read_late(:bo, picks[at]),
        :misread(:bo, 4),
        :read_late(:bo, picks[3 - at]),
      ]
      for step in steps {
        run.take_step(step)
        run.compare()
      }
    }
  })
}

test "no kind of change between two pages loses or repeats an item" (picks: [Pick; 6])
    with scenarios {
  set_time_limit(5m)
  with_server(() => {
    var run = Run()
    run.take_step(:follow(:ann, ModelFollows { lights: [1, 2, 3] }))
    for at in 0..6 { run.take_step(:post(at % 2, (at % 3 + 1, 2), [])) }
    changes: List<Step> = [
      :insert(picks[0], 1, [(1, 2)], false),
      :renumber(2),
      :renumber(0),
      :set_number(picks[1] % 5, picks[1] % 5 + 1),
      :move(picks[0], picks[1]),
      :rewrite(picks[2], 2, [(2, 2)], true),
      :cut(picks[3], false),
      :apply(picks[4]),
      :withdraw(picks[5]),
      :post(0, (3, 1), []),
      :crash,
    ]
    for step in changes { run.take_step_between_pages(step) }
  })
}
