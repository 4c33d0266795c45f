// Takes generated steps on both the server and the plain model, and compares them after each one.
import json
import server/scenarios { Reply, kill, start }
import ./model { Difference, LightNumber, ModelCue, ModelFollows, ModelNote, SceneNumber }
import ./stage { Rehearsal, with_server }

// With so few lights and levels, steps often meet, and often propose the level that a light has.
type Third = Int where 0 <= it < 3
type Sets = List<(LightNumber, Third)> where it.size <= 3
type Pick = Int where 0 <= it < 60  // chooses a cue or a note, modulo how many there are

type Step =
  | insert(Pick, SceneNumber, Sets)
  | rewrite(Pick, SceneNumber, Sets)
  | cut(Pick)
  | renumber(Third)
  | follow(ModelFollows)
  | post(Pick, (LightNumber, Third), Sets)
  | confine(Pick)
  | apply(Pick)
  | withdraw(Pick)
  | crash

type Steps = List<Step> where it.size <= 12

// The follower is Bo, and `notes` has the open ones, oldest first.
type Run {
  lear: Rehearsal,
  cues: List<ModelCue>,
  notes: List<ModelNote> = [],
  follows: ModelFollows = ModelFollows {},
}

fn to_pairs(sets: [(LightNumber, Third)]) -> List<(Int, Int)> {
  Map.of(sets, ((light, third)) => (Int(light), third * 30)).into_list()
}

fn decimal(thousandths: Int) -> Text { "{thousandths / 1000}.{(thousandths % 1000).zero_pad(3)}" }

fn Run.scene_id(self, scene: SceneNumber) -> Text { [@lear.court, @lear.heath, @lear.hovel][scene] }

fn Run.renumber(edit self, first: Int) {
  expect @lear.ann.post("{@lear.path}/renumber", "\{\"first\":{first},\"step\":100}").status()
    == 204
  for at, edit cue in @cues { cue.number = (first + 100 * at) * 1000 }
}

fn Run.take_step(edit self, step: Step) {
  (ann, path) = (copy @lear.ann, copy @lear.path)
  match step {
    :insert(pick, scene, sets) => {
      at = pick % (@cues.size + 1)
      low = @cues.get(at - 1)?.number else 0
      number = (low + (@cues.get(at)?.number else (low + 200_000))) / 2
      id = @lear.insert_cue(decimal(number), @scene_id(scene), to_pairs(sets))
      @cues.insert(at, ModelCue { id, number, scene, sets: to_pairs(sets) })
    }
    :rewrite(pick, scene, sets) => if not @cues.is_empty() {
      at = pick % @cues.size
      @cues[at] = ModelCue { ..@cues[at], scene, sets: to_pairs(sets) }
      body = stage.cue_json(decimal(@cues[at].number), @scene_id(scene), to_pairs(sets))
      expect ann.patch("{path}/cues/{@cues[at].id}", body).status() == 200
    }
    :cut(pick) => if not @cues.is_empty() {
      at = pick % @cues.size
      has_note = @notes.any(note => note.cue == @cues[at].id)
      expect ann.delete("{path}/cues/{@cues[at].id}").status() == if has_note { 409 } else { 204 }
      if not has_note { @cues.remove(at) }
    }
    :renumber(third) => @renumber(100 + third * 100)
    :follow(follows) => {
      @lear.follow(
        @lear.bo,
        follows.scenes.map(scene => @scene_id(scene)),
        follows.lights.map(light => Int(light)),
      )
      @follows = follows
    }
    :post(pick, first, rest) => if not @cues.is_empty() {
      (cue, sets) = (copy @cues[pick % @cues.size].id, to_pairs([first] + rest))
      @notes.push(ModelNote { path: @lear.post_note(cue, sets), cue, sets })
    }
    :confine(pick) => if not @notes.is_empty() {
      edit note = @notes[pick % @notes.size]
      expect ann.post("{note.path}/confine", "").status() == 200
      note.is_confined = true
    }
    :apply(pick) => if not @notes.is_empty() {
      note = @notes.remove(pick % @notes.size)
      @cues = @written(note)
      expect ann.post("{note.path}/apply", "").status() == 200
    }
    :withdraw(pick) => if not @notes.is_empty() {
      expect ann.post("{@notes.remove(pick % @notes.size).path}/withdraw", "").status() == 200
    }
    :crash => {
      kill()
      start([])
    }
  }
}

// The cues after writing in a note by hand, with the restores that its thread shows if it's
// confined.
fn Run.written(self, note: ModelNote) -> List<ModelCue> {
  var cues = copy @cues
  model.write(edit cues, note.cue, note.sets)
  if not note.is_confined { return cues }
  for restore in json.parse(@lear.bo.get("{note.path}/thread").body).at("restores").items() {
    model.write(edit cues, restore.at("cue").at("id").text(), read_levels(restore))
  }

  cues
}

fn read_levels(holder: json.Node) -> List<(Int, Int)> {
  holder.at("levels").items().map(entry => (entry.at("light").int(), entry.at("level").int()))
}

fn read_differences(holder: json.Node) -> List<Difference> {
  var found = List<Difference>()
  for affected in holder.at("affected").items() {
    for change in affected.at("changes").items() {
      cue = affected.at("cue").at("id").text()
      found.push(
        (cue, change.at("light").int(), change.at("before").int(), change.at("after").int())
      )
    }
  }

  found
}

fn Run.compare(self) {
  listed = json.parse(@lear.bo.get("{@lear.path}/cues").body)
  expect listed.at("cues").items().map(cue => (Text(cue.at("id").text()), read_levels(cue)))
    == @cues.map(cue => (copy cue.id, Map.of_pairs(cue.sets).into_list().sorted()))

  var notices = List<List<Difference>>()
  for note in reverse @notes {
    own = model.differences(@cues, note, @follows)
    if not own.is_empty() { notices.push(own) }
    reply = @lear.bo.get(note.path)
    expect reply.text_at("note.cue.id") == note.cue
    expect reply.json_at("audience") == if own.is_empty() { "[]" } else { `["bo"]` }
    expect read_differences(json.parse(reply.body).root())
      == model.differences(@cues, note, ModelFollows { lights: [1, 2, 3] })

    confined = ModelNote { ..note, is_confined: true }
    expect model.play(@written(confined)) == model.intended(@cues, confined)
  }

  inbox = json.parse(@lear.bo.get("{@lear.path}/inbox").body)
  expect inbox.at("notices").items().map(read_differences) == notices
}

test "the server agrees with a plain model of a show" (
  follows: ModelFollows,
  pick: Pick,
  first: (LightNumber, Third),
  steps: Steps,
) with scenarios {
  set_time_limit(5m)
  with_server(() => {
    lear = stage.rehearse()
    var run = Run { lear, cues: [] }
    for at, (scene, sets) in [(0, [(1, 30)]), (1, []), (1, [(2, 80)]), (2, [])] {
      run.cues.push(ModelCue { id: lear.cues[at], number: 0, scene, sets })
    }

    expect lear.ann.delete("{lear.path}/cues/{lear.cues[4]}").status() == 204
    run.renumber(100)

    // Every run begins with a follower and a note, so that its steps have something to disturb.
    for step in [Step.follow(follows), :post(pick, first, [])] + steps {
      run.take_step(step)
      run.compare()
    }
  })
}
