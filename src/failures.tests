// Whatever fails, a write happens entirely or not at all.
import sql
import server/scenarios { Reply, wait }
import server/test_db
import ./cast { Cast, Storm, incident_views, with_cast }
import ./helpers {
  add_crew, add_customer, add_dispatcher, add_feeder, admin, both_file, count, ids_in, refusal_of,
  with_server,
}
import ./model { Action, Answer, Model }

with scenarios

// Returns every column of every row that's about an outage.
fn stored_rows() -> List<List<Text?>> {
  test_db.rows("""
    select to_jsonb(incident)::text from incident
    union all select to_jsonb(coverage)::text from coverage
    union all select to_jsonb(report)::text from report
    union all select to_jsonb(progress)::text from progress
    union all select to_jsonb(clearing)::text from clearing
    order by 1
    """)
}

// ## Crashes and lost messages

// Expects an action either to leave every row as it was, or to do all that the model does.
fn expect_whole_or_none(cast: Cast, start: Model, action: Action, send: fn() -> Reply) {
  before = stored_rows()
  reply = send()

  // A write runs on after its client is cut off, so it could commit between two of the reads.
  if reply.end is not :status(_) { wait(30s) }

  var model = copy start
  if stored_rows() == before {
    expect reply.end is not :status(200 | 201)

    // The failure has left nothing locked, so another try works.
    _ = cast.play(edit model, action)
  } else {
    newest = count("select max(id) from incident")
    _ = model.apply(action, Answer { status: 0, id: newest })
  }

  expect incident_views(cast.dee) == model.seen_by_dispatcher()
}

test "whatever fails, a merge moves its reports, feeders, crew, stage and progress, or nothing" {
  with_cast(cast => {
    storm = cast.set_up_storm()
    merge = Action.merge(storm.wide, storm.narrow)
    expect_whole_or_none(cast, storm.model, merge, () => simulate(() => cast.send(merge)))
  })
}

test "whatever fails, a split moves its reports and their feeders, or nothing" {
  with_cast(cast => {
    storm = cast.set_up_storm()
    split = Action.split(storm.wide, [storm.on_a[0], storm.on_b])
    expect_whole_or_none(cast, storm.model, split, () => simulate(() => cast.send(split)))
  })
}

// The longer a test is, the fewer of its faults are tried. So these two repeat those above on the
// shortest set-up, with no crew or progress.

test "whatever fails, a merge of two new incidents happens entirely or not at all" {
  with_cast(cast => {
    var model = Model()
    filed = [0, 3, 1].map(who => cast.play(edit model, :file(who)))
    merge = Action.merge(filed[0].incident, filed[2].incident)
    expect_whole_or_none(cast, model, merge, () => simulate(() => cast.send(merge)))
  })
}

test "whatever fails, a split of a new incident happens entirely or not at all" {
  with_cast(cast => {
    var model = Model()
    filed = [0, 3].map(who => cast.play(edit model, :file(who)))
    split = Action.split(filed[0].incident, [filed[1].id])
    expect_whole_or_none(cast, model, split, () => simulate(() => cast.send(split)))
  })
}

// Returns a move that brings the wide incident a new feeder, and clears any `repaired` there.
fn prepare_move(cast: Cast, edit storm: Storm) -> Action {
  named = List.filled_by(2, _ => cast.play(edit storm.model, :file(2)).id)
  :move(storm.narrow, named, storm.wide)
}

test "whatever fails, a move takes its reports and their feeders and clears `repaired`, or does nothing" {
  with_cast(cast => {
    var storm = cast.set_up_storm(:repaired)
    move = prepare_move(cast, edit storm)
    expect_whole_or_none(cast, storm.model, move, () => simulate(() => cast.send(move)))
  })
}

test "whatever fails, a clearing clears all of its hazards, or none" {
  with_cast(cast => {
    var storm = cast.set_up_storm()
    fires = [cast.start_fire(edit storm), cast.start_fire(edit storm)]
    clear = Action.clear(storm.wide, :crew(cast.red.id), fires, "Put out")
    expect_whole_or_none(cast, storm.model, clear, () => simulate(() => cast.send(clear)))
  })
}

// A long search found these faults, which the gate's shorter one may miss. They reset every
// connection just after the split is sent, and it still runs on and commits. They only do that
// after these exact steps, so this test can't use the town.
const reset_during_split: Str =
  "random_fault(step, 1), random_fault(step, 4), order(3248624000), dice(812156)"

test "a split whose client is cut off runs on, and happens entirely" {
  with_server(() => {
    north = add_feeder("North")
    (a, anns, bos) = both_file(add_customer("ann", north), add_customer("bo", north))
    dee = add_dispatcher("dee")
    _ = (add_crew("Red"), add_crew("Blue"))

    reply = simulate(replay: reset_during_split, () => dee.split(a, [bos]))
    expect reply.end is :truncated  // If this fails, the faults no longer land where they did.
    wait(30s)

    [b, _] = ids_in(dee.client.get("/incidents")) else panic("the split didn't start one incident")
    expect dee.report_ids_in(a) == [anns] and dee.report_ids_in(b) == [bos]
  })
}

// ## A refusal partway through

type Table = incident | coverage | report | progress

// Has a table refuse every new or changed row from now on.
table jam(which: Table) -> Sql {
  :incident => "alter table incident add check (false) not valid"
  :coverage => "alter table coverage add check (false) not valid"
  :report   => "alter table report add check (false) not valid"
  :progress => "alter table progress add check (false) not valid"
}

fn expect_undone(cast: Cast, action: Action, jammed: Table) {
  before = stored_rows()
  expect refusal_of([jam(jammed)]) == "nothing was refused"
  expect cast.send(action).status() == 400  // server/db answers so for any failed check.
  expect stored_rows() == before
}

test "a merge that one table refuses changes none of the others" {
  jammed = each(Table.all)
  with_cast(cast => {
    storm = cast.set_up_storm()
    expect_undone(cast, :merge(storm.wide, storm.narrow), jammed)
  })
}

test "a split that one table refuses changes none of the others" {
  jammed = each(Table.incident, :coverage, :report)
  with_cast(cast => {
    storm = cast.set_up_storm()
    expect_undone(cast, :split(storm.wide, [storm.on_b]), jammed)
  })
}

test "a move that one table refuses changes none of the others" {
  jammed = each(Table.incident, :coverage, :report)
  with_cast(cast => {
    var storm = cast.set_up_storm(:repaired)
    expect_undone(cast, prepare_move(cast, edit storm), jammed)
  })
}

test "a report that can't be saved starts no incident" {
  jammed = each(Table.coverage, :report)
  with_cast(cast => expect_undone(cast, :file(0), jammed))
}

test "a report that can't be saved doesn't clear `repaired`, and one that can't clear it isn't saved" {
  jammed = each(Table.incident, :report)
  with_cast(cast => {
    _ = cast.set_up_storm(:repaired)
    expect_undone(cast, :file(0), jammed)
  })
}

test "progress that can't be saved doesn't change the stage" {
  with_cast(cast => {
    storm = cast.set_up_storm()
    expect_undone(cast, :record(storm.wide, cast.red.id, :repaired), :progress)
  })
}

// ## A refusal of the caller

// The access test can't try this, since a merge only works once.
test "a merge by anyone but a dispatcher changes no row, and shows nothing" {
  with_cast(cast => {
    storm = cast.set_up_storm()
    before = stored_rows()
    for client in [cast.customers[0].client, cast.red.client, cast.blue.client, admin()] {
      reply = client.post("/incidents/{storm.wide}/merge", "\{\"into\":{storm.narrow}\}")
      expect reply.status() == 403 and reply.body == `{"error":"Only a dispatcher may do this."}`
      expect stored_rows() == before
    }

    expect cast.dee.merge(storm.wide, storm.narrow).status() == 200
  })
}
