// The model's people, on the real server. They send its actions, and read back what it predicts.
import json { Json }
import sql
import server/scenarios { Reply }
import ./helpers { Person, account, with_rows }
import ./model {
  Action, Answer, HazardLine, IncidentView, Model, OwnReport, ReportLine, Stage, Summary,
  ProgressLine,
}

pub data Cast { customers: List<Person>, dee: Person, red: Person, blue: Person }

// They're entered by SQL, since the shorter a test is, the more faults and orders it gets.
const directory: [Sql] = [
  "insert into feeder (name) values ('A'), ('B'), ('C')",
  """
    insert into account (id, role, token_hash)
    select id, case when id < 6 then 'customer' when id = 6 then 'dispatcher' else 'crew' end,
      sha256(('token-of-account-' || id)::bytea)
    from generate_series(1, 8) id
    """,
  "insert into customer select n + 1, 'c' || n, 'here', n % 3 + 1 from generate_series(0, 4) n",
  "insert into dispatcher values (6, 'dee')",
  "insert into crew values (7, 'Red'), (8, 'Blue')",
]

pub fn with_cast(scene: fn(Cast)) {
  with_rows(directory, () => {
    scene(Cast {
      customers: List.filled_by(5, n => account(n + 1, "c{n}")),
      dee: account(6, "dee"),
      red: account(7, "Red"),
      blue: account(8, "Blue"),
    })
  })
}

// Returns the same people, who now all send this idempotency key.
pub fn Cast.under_key(self, key: Str) -> Cast {
  Cast {
    customers: @customers.map(customer => customer.under_key(key)),
    dee: @dee.under_key(key),
    red: @red.under_key(key),
    blue: @blue.under_key(key),
  }
}

fn Cast.crew(self, id: Int) -> Person {
  if id == @red.id { @red } else { @blue }
}

// ## Writes

pub fn Cast.send(self, action: Action) -> Reply {
  match action {
    :file(who) => @customers[who].client.post("/reports", `{}`)
    :warn(who, hazard) =>
      @customers[who].client.post("/reports", json.object().put("hazard", hazard.name).finish())
    :clear(id, :dispatcher(_), reports, note) => @dee.clear(id, reports, note)
    :clear(id, :crew(crew), reports, note) => @crew(crew).clear(id, reports, note)
    :merge(source, target) => @dee.merge(source, target)
    :split(id, reports) => @dee.split(id, reports)
    :move(source, reports, target) => @dee.move(source, reports, target)
    :close(id) => @dee.close(id)
    :assign(id, some(crew)) => @dee.assign(id, @crew(crew))
    :assign(id, none) => @dee.client.delete("/incidents/{id}/crew")
    :offer(id, crew) => @dee.assign_if_unassigned(id, @crew(crew))
    :record(id, crew, stage) => @crew(crew).record(id, stage.name)
  }
}

data Shown is Json {
  id: Int = 0,
  incident_id: Int = 0,
  reports: Int = 0,
  has_crew: Bool = false,
  crew_id: Int? = none,
  stage: Stage? = none,
  live_hazards: Int = 0,
}

pub fn Cast.ask(self, action: Action) -> Answer {
  reply = @send(action)
  shown = json.decode<Shown>(reply.body)
  Answer {
    status: reply.status(),
    id: shown.id,
    incident: shown.incident_id,
    reports: shown.reports,
    has_crew: shown.has_crew or shown.crew_id is not none,
    stage: shown.stage,
    live_hazards: shown.live_hazards,
  }
}

// Carries out an action on both the server and the model, and expects the same answer.
pub fn Cast.play(self, edit model: Model, action: Action) -> Answer {
  answer = @ask(action)
  expect answer == model.apply(action, answer)
  answer
}

// Two open incidents, between which a merge or a split has to write to every table.
pub data Storm {
  model: Model,
  wide: Int,        // This is on feeders A and B, and Red has recorded a stage there.
  narrow: Int,      // This is on feeder C. Blue recorded progress there, and was then called away.
  on_a: List<Int>,  // the reports of customers 0 and 3
  on_b: Int,        // customer 1's
}

pub fn Cast.set_up_storm(self, stage: Stage = :on_site) -> Storm {
  var model = Model()
  filed = List.filled_by(4, who => @play(edit model, :file(who)))
  (wide, narrow) = (filed[0].incident, filed[2].incident)
  actions: List<Action> = [
    :merge(filed[1].incident, wide),
    :assign(wide, @red.id),
    :record(wide, @red.id, stage),
    :assign(narrow, @blue.id),
    :record(narrow, @blue.id, :en_route),
    :assign(narrow, none),
  ]
  for action in actions { _ = @play(edit model, action) }
  Storm { model, wide, narrow, on_a: [filed[0].id, filed[3].id], on_b: filed[1].id }
}

// Has customer 1 report a fire in the wide incident, and returns the report's id.
pub fn Cast.start_fire(self, edit storm: Storm) -> Int {
  @play(edit storm.model, :warn(1, :fire)).id
}

// ## Reads

fn items<T: Json + Owned>(person: Person, path: Str) -> List<T> {
  json.decode<List<T>>(person.client.get(path).json_at("items"))
}

// Returns each incident that a dispatcher or a crew can list, with its reports and its progress.
pub fn incident_views(person: Person) -> List<IncidentView> {
  items<Summary>(person, "/incidents").map(summary => IncidentView {
    summary,
    reports: items<ReportLine>(person, "/incidents/{summary.id}/reports"),
    progress: items<ProgressLine>(person, "/incidents/{summary.id}/progress"),
  })
}

pub fn own_reports(customer: Person) -> List<OwnReport> { items<OwnReport>(customer, "/reports") }
pub fn hazards(person: Person) -> List<HazardLine> { items<HazardLine>(person, "/hazards") }

pub fn Cast.expect_same_lists(self, model: Model) {
  expect incident_views(@dee) == model.seen_by_dispatcher()
  expect items<Summary>(@dee, "/incidents/unassigned") == model.queue()
  expect items<Summary>(@dee, "/incidents/unassigned?hazards=first")
    == model.queue_with_hazards_first()
  expect hazards(@dee) == model.hazards()
  for crew in [@red, @blue] {
    expect incident_views(crew) == model.seen_by_crew(crew.id)
    expect hazards(crew) == model.hazards().filter(line => line.crew_id == some(crew.id))
  }

  for who, customer in @customers { expect own_reports(customer) == model.seen_by_customer(who) }
}

// Asks for every id. Each person gets what's in their list, and 404 for all the rest.
pub fn Cast.expect_same_by_id(self, model: Model) {
  for crew in [@red, @blue] {
    seen = model.seen_by_crew(crew.id)
    for id in model.incident_ids() {
      if seen.first_where(view => view.summary.id == id) is some(view) {
        expect json.decode<Summary>(crew.client.get("/incidents/{id}").body) == view.summary
      } else {
        for part in ["", "/reports", "/progress"] {
          expect crew.client.get("/incidents/{id}{part}").status() == 404
        }
      }
    }
  }

  for who, customer in @customers {
    seen = model.seen_by_customer(who)
    for id in model.report_ids() {
      reply = customer.client.get("/reports/{id}")
      if seen.first_where(report => report.id == id) is some(report) {
        expect json.decode<OwnReport>(reply.body) == report
      } else {
        expect reply.status() == 404
      }
    }
  }
}
