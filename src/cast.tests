// The model's people, on the real server. They send its actions, and read back what it predicts.
import json { Json }
import server/scenarios { Reply }
import ./helpers { Person, add_crew, add_customer, add_dispatcher, add_feeder }
import ./model {
  Action, Answer, IncidentView, Model, OwnReport, ReportLine, Summary, UpdateLine, feeder_names,
}

pub data Cast { customers: List<Person>, dee: Person, red: Person, blue: Person }

pub fn set_up_cast() -> Cast {
  feeders = feeder_names.map(name => add_feeder(name))
  Cast {
    customers: List.filled_by(5, n => add_customer("c{n}", feeders[n % 3])),
    dee: add_dispatcher("dee"),
    red: add_crew("Red"),
    blue: add_crew("Blue"),
  }
}

fn Cast.crew(self, id: Int) -> Person {
  if id == @red.id { @red } else { @blue }
}

// ## Writes

pub fn Cast.send(self, action: Action) -> Reply {
  match action {
    :file(who) => @customers[who].client.post("/reports", `{}`)
    :merge(source, target) => @dee.merge(source, target)
    :split(id, reports) => @dee.split(id, reports)
    :close(id) => @dee.close(id)
    :assign(id, some(crew)) => @dee.assign(id, @crew(crew))
    :assign(id, none) => @dee.client.delete("/incidents/{id}/crew")
    :record(id, crew, stage) => @crew(crew).record(id, stage.name)
  }
}

data Shown is Json { id: Int = 0, incident_id: Int = 0, reports: Int = 0 }

pub fn Cast.ask(self, action: Action) -> Answer {
  reply = @send(action)
  shown = json.decode<Shown>(reply.body)
  Answer {
    status: reply.status(),
    id: shown.id,
    incident: shown.incident_id,
    reports: shown.reports,
  }
}

// Carries out an action on both the server and the model, and expects the same answer.
pub fn Cast.play(self, edit model: Model, action: Action) {
  answer = @ask(action)
  expect answer == model.apply(action, answer)
}

// ## Reads

fn items<T: Json + Owned>(person: Person, path: Str) -> List<T> {
  json.decode<List<T>>(person.client.get(path).json_at("items"))
}

// Returns each incident that a dispatcher or a crew can list, with its reports and its progress.
pub fn incident_views(person: Person) -> List<IncidentView> {
  items<Summary>(person, "/incidents").map(summary => IncidentView {
    summary,
    reports: items<ReportLine>(person, "/incidents/{summary.id}/reports"),
    progress: items<UpdateLine>(person, "/incidents/{summary.id}/progress"),
  })
}

pub fn Cast.expect_same_lists(self, model: Model) {
  expect incident_views(@dee) == model.seen_by_dispatcher()
  expect items<Summary>(@dee, "/incidents/unassigned") == model.queue()
  for crew in [@red, @blue] { expect incident_views(crew) == model.seen_by_crew(crew.id) }
  for who, customer in @customers {
    expect items<OwnReport>(customer, "/reports") == model.seen_by_customer(who)
  }
}

// Asks for every id. Each person gets what's in their list, and 404 for all the rest.
pub fn Cast.expect_same_by_id(self, model: Model) {
  for crew in [@red, @blue] {
    seen = model.seen_by_crew(crew.id)
    for id in model.incident_ids() {
      if seen.first_where(view => view.summary.id == id) is some(view) {
        expect json.decode<Summary>(crew.client.get("/incidents/{id}").body) == view.summary
      } else {
        for part in ["", "/reports", "/progress"] {
          expect crew.client.get("/incidents/{id}{part}").status() == 404
        }
      }
    }
  }

  for who, customer in @customers {
    seen = model.seen_by_customer(who)
    for id in model.report_ids() {
      reply = customer.client.get("/reports/{id}")
      if seen.first_where(report => report.id == id) is some(report) {
        expect json.decode<OwnReport>(reply.body) == report
      } else {
        expect reply.status() == 404
      }
    }
  }
}
