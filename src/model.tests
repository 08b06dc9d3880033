// Compares the server with plain lists, after each step of a generated story. The model is written
// from SPEC.md and README.md, and calls nothing of the server's.
import server/scenarios
import ./helpers { Person, add_crew, add_customer, add_dispatcher, add_feeder, ids_in, with_server }

with scenarios

// Customer n is on feeder n % 3. A Pick counts back from the newest incident.
type Who = Int where 0 <= it < 5
type Pick = Int where 0 <= it < 4

type Step =
  | file(Who)
  | merge(Pick, Pick)
  | split(Pick, u8)  // Each bit says whether one of the incident's reports is named.
  | close(Pick)
  | assign(Pick)
  | unassign(Pick)

type Story = List<Step> where it.size <= 24

data ModelReport { id: Int, who: Who, incident: Int }

data Model {
  reports: List<ModelReport> = [],
  incidents: List<Int> = [],
  ended: Set<Int> = Set(),
  crewed: Set<Int> = Set(),
}

data Cast { customers: List<Person>, dispatcher: Person, crew: Person }

fn Model.pick(self, pick: Pick) -> Int { @incidents.reversed()[pick % @incidents.size] }
fn Model.is_open(self, id: Int) -> Bool { not @ended.has(id) }

fn Model.held_by(self, id: Int) -> List<ModelReport> {
  @reports.filter(report => report.incident == id)
}

fn Model.file(edit self, cast: Cast, who: Who) {
  on_feeder = @incidents.filter(id => {
    @is_open(id) and @held_by(id).any(report => report.who % 3 == who % 3)
  })

  own = on_feeder.filter(id => @held_by(id).any(report => report.who == who))

  filed = cast.customers[who].file()
  if (own + on_feeder).first() is some(id) {
    expect filed.incident_id == id
  } else {
    expect not @incidents.has(filed.incident_id)
    @incidents.push(filed.incident_id)
  }

  @reports.push(ModelReport { id: filed.id, who, incident: filed.incident_id })
}

fn Model.merge(edit self, cast: Cast, source: Int, target: Int) {
  status = cast.dispatcher.merge(source, target).status()
  expect status
    == if source == target {
      400
    } else if @is_open(source) and @is_open(target) {
      200
    } else {
      409
    }

  if status != 200 { return }

  for edit report in @reports {
    if report.incident == source { report.incident = target }
  }

  @ended.add(source)
  if @crewed.has(source) { @crewed.add(target) }
}

fn Model.split(edit self, cast: Cast, id: Int, bits: u8) {
  held = @held_by(id)
  var named = List<Int>()
  for at, report in held {
    if ((bits >> (at % 8)) & 1) == 1 { named.push(report.id) }
  }

  reply = cast.dispatcher.split(id, named)
  expect reply.status()
    == if named.is_empty() {
      400
    } else if @is_open(id) and named.size < held.size {
      201
    } else {
      409
    }

  if reply.status() != 201 { return }

  @incidents.push(reply.int_at("id"))
  for edit report in @reports {
    if named.has(report.id) { report.incident = reply.int_at("id") }
  }
}

// Checks the status of a change that any open incident accepts, and returns whether it was made.
fn Model.accepts(self, id: Int, status: Int) -> Bool {
  expect status == if @is_open(id) { 200 } else { 409 }
  @is_open(id)
}

fn Model.play(edit self, cast: Cast, step: Step) {
  dee = cast.dispatcher
  match step {
    :file(who) => @file(cast, who)
    :merge(source, target) => @merge(cast, @pick(source), @pick(target))
    :split(pick, bits) => @split(cast, @pick(pick), bits)
    :close(pick) => {
      id = @pick(pick)
      if @accepts(id, dee.close(id).status()) { @ended.add(id) }
    }
    :assign(pick) => {
      id = @pick(pick)
      if @accepts(id, dee.assign(id, cast.crew).status()) { @crewed.add(id) }
    }
    :unassign(pick) => {
      id = @pick(pick)
      status = dee.client.delete("/incidents/{id}/crew").status()
      if @accepts(id, status) { @crewed.retain(other => other != id) }
    }
  }
}

fn Model.queue(self) -> List<Int> {
  @incidents.filter(id => @is_open(id) and not @crewed.has(id)).sorted_by(id => {
    held = @held_by(id)
    (-Set.of(held.map(report => report.who)).size, held[0].id)
  })
}

fn check_story(story: [Step]) {
  with_server(() => {
    feeders = ["A", "B", "C"].map(name => add_feeder(name))
    cast = Cast {
      customers: List.filled_by(5, n => add_customer("c{n}", feeders[n % 3])),
      dispatcher: add_dispatcher("dee"),
      crew: add_crew("Red"),
    }

    var model = Model {}
    for who in [0, 1, 3, 4] { model.file(cast, who) }
    for step in story {
      model.play(cast, step)
      expect ids_in(cast.dispatcher.client.get("/incidents/unassigned")) == model.queue()
      for id in model.incidents {
        expect cast.dispatcher.reports_in(id) == model.held_by(id).map(report => report.id)
      }
    }
  })
}

test "the server agrees with plain lists" (story: Story) {
  set_time_limit(120s)
  check_story(story)
}

test "the server agrees with plain lists through merges and splits across feeders" {
  check_story([
    :file(2),
    :assign(0),
    :merge(0, 1),
    :merge(1, 2),
    :split(2, 0b0011),
    :file(0),
    :file(3),
    :file(2),
    :unassign(3),
    :close(0),
    :file(1),
    :split(3, 0b0001),
    :close(0),
    :file(4),
  ])
}
