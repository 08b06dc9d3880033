// Requests that are sent at once have to be answered, and to leave the incidents, just as the model
// would if it took them one at a time, in some order.
import tasks
import server/scenarios { wait }
import ./cast { Cast, Storm, incident_views, with_cast }
import ./helpers { count }
import ./model { Action, Answer, IncidentView, Model, Stage }

with scenarios

data Call { action: Action, answer: Answer }

// Returns whether some order of the calls gives their answers, and ends with what was `seen`.
fn Model.explains(self, calls: [Call], seen: [IncidentView]) -> Bool {
  if calls.is_empty() { return @seen_by_dispatcher() == seen }
  for at, call in calls {
    var next = copy self
    if next.apply(call.action, call.answer) == call.answer
        and next.explains(calls[..at] + calls[at + 1..], seen) {
      return true
    }
  }

  false
}

// Sends the first action `lead` before the others, or after them if that's negative.
fn send_together(cast: Cast, actions: [Action], lead: Duration) -> List<Call> {
  tasks.map_index(actions.size, at => {
    delay = if at == 0 { 0s - lead } else { lead }
    if delay > 0s { wait(delay) }
    Call { action: actions[at], answer: cast.ask(actions[at]) }
  })
}

// A simulation only has time for a few orders, so this also slides the first request past the
// others. A write takes about six trips to the database, of some 10 ms each on the test's clock.
fn race(stage: Stage = :on_site, choose: fn(Cast, edit Storm) -> List<Action>) {
  lead = 10ms * each(-6..=6)
  with_cast(cast => {
    var storm = cast.set_up_storm(stage)
    actions = choose(cast, edit storm)
    calls = simulate(only: [], () => send_together(cast, actions, lead))
    expect storm.model.explains(calls, incident_views(cast.dee))
  })
}

// ## With new reports
// Customer 0 is on feeder A, 1 and 4 are on B, and 2 is on C.

test "reports on both of its feeders race with an incident's close" {
  race((_, storm) => [:close(storm.wide), :file(0), :file(4)])
}

test "reports on both of the source's feeders race with a merge" {
  race((_, storm) => [:merge(storm.wide, storm.narrow), :file(0), :file(4)])
}

test "reports on both of the target's feeders race with a merge" {
  race((_, storm) => [:merge(storm.narrow, storm.wide), :file(0), :file(4)])
}

test "reports race with a split that takes an incident off one of its feeders" {
  race((_, storm) => [:split(storm.wide, [storm.on_a[0], storm.on_b]), :file(0), :file(4)])
}

test "reports race with a crew's repair, and their times show which came last" {
  lead = 10ms * each(-6..=6)
  with_cast(cast => {
    storm = cast.set_up_storm()
    actions: List<Action> = [
      :record(storm.wide, cast.red.id, :repaired),
      :file(0),
      :file(3),
      :file(4),
    ]
    calls = simulate(only: [], () => send_together(cast, actions, lead))
    expect storm.model.explains(calls, incident_views(cast.dee))

    late =
      count("select count(*) from report where filed_at > (select max(recorded_at) from progress)")
    expect (late == 0) == (count("select count(*) from incident where stage = 'repaired'") == 1)
  })
}

test "a report races with its incident's first assignment" {
  race((cast, storm) => [:assign(storm.narrow, cast.blue.id), :file(2)])
}

// ## With reports that clear a repair

test "reports on a repaired incident race with more progress" {
  race(:repaired, (cast, storm) => [
    :record(storm.wide, cast.red.id, :repairing),
    :file(0),
    :file(4),
  ])
}

test "reports on a repaired incident race with an assignment" {
  race(:repaired, (cast, storm) => [:assign(storm.wide, cast.blue.id), :file(0), :file(4)])
}

test "reports on both incidents race with the merge of a repaired one" {
  race(:repaired, (_, storm) => [:merge(storm.wide, storm.narrow), :file(2), :file(4)])
}

test "reports on both incidents race with a merge into a repaired one" {
  race(:repaired, (_, storm) => [:merge(storm.narrow, storm.wide), :file(2), :file(4)])
}

test "reports on a repaired incident race with its split" {
  race(:repaired, (_, storm) => [:split(storm.wide, [storm.on_b]), :file(1), :file(4)])
}

test "reports on a repaired incident race with its close" {
  race(:repaired, (_, storm) => [:close(storm.wide), :file(0), :file(4)])
}

// ## With a close

test "a merge races with the close of its source" {
  race((_, storm) => [:merge(storm.wide, storm.narrow), :close(storm.wide)])
}

test "a merge races with the close of its target" {
  race((_, storm) => [:merge(storm.wide, storm.narrow), :close(storm.narrow)])
}

test "a merge races with the close of its target, and a report on a feeder that it brings" {
  race((_, storm) => [:merge(storm.wide, storm.narrow), :close(storm.narrow), :file(4)])
}

test "a split races with a close" {
  race((_, storm) => [:split(storm.wide, [storm.on_b]), :close(storm.wide)])
}

// ## With other changes

test "a split races with a merge of the same incident" {
  race((_, storm) => [:split(storm.wide, [storm.on_b]), :merge(storm.wide, storm.narrow)])
}

test "progress races with a merge" {
  race((cast, storm) => {
    [:merge(storm.wide, storm.narrow), :record(storm.wide, cast.red.id, :repaired)]
  })
}

test "progress races with a close" {
  race((cast, storm) => [:close(storm.wide), :record(storm.wide, cast.red.id, :repaired)])
}

test "a merge races with a crew's assignment to its target" {
  race((cast, storm) => [:merge(storm.wide, storm.narrow), :assign(storm.narrow, cast.blue.id)])
}

// ## With a crew that's only sent if there's none

test "an offer of a crew races with another, and with a plain assignment" {
  race((cast, storm) => [
    :offer(storm.narrow, cast.red.id),
    :offer(storm.narrow, cast.blue.id),
    :assign(storm.narrow, cast.blue.id),
  ])
}

test "an offer of a crew races with a merge that brings another, and with that one's removal" {
  race((cast, storm) => [
    :offer(storm.narrow, cast.blue.id),
    :merge(storm.wide, storm.narrow),
    :assign(storm.wide, none),
  ])
}

// ## With hazards

test "a hazard races with a repair and a close" {
  race((cast, storm) => [
    :warn(4, :fire),
    :record(storm.wide, cast.red.id, :repaired),
    :close(storm.wide),
  ])
}

test "a hazard races with a merge into a repaired incident" {
  race(:repaired, (_, storm) => [:merge(storm.narrow, storm.wide), :warn(2, :fire)])
}

// Red clears a fire, whose report's id is passed to `others`.
fn race_with_clearing(others: fn(Cast, Storm, Int) -> List<Action>) {
  race((cast, storm) => {
    fire = cast.start_fire(edit storm)
    [Action.clear(storm.wide, :crew(cast.red.id), [fire], "Put out")] + others(cast, storm, fire)
  })
}

test "a clearing races with a close, and a new hazard" {
  race_with_clearing((_, storm, _) => [:close(storm.wide), :warn(0, :wire_down)])
}

test "a clearing races with a dispatcher's, and with its crew's replacement" {
  race_with_clearing((cast, storm, fire) => [
    :clear(storm.wide, :dispatcher(cast.dee.id), [fire], "A grill"),
    :assign(storm.wide, cast.blue.id),
  ])
}

test "a clearing races with a split and a merge that would move its report" {
  race_with_clearing((_, storm, fire) => [
    :split(storm.wide, [fire]),
    :merge(storm.wide, storm.narrow),
  ])
}

// ## With a move

// This takes the wide incident off feeder B, and puts the narrow one on it.
fn move_b(storm: Storm) -> Action { :move(storm.wide, [storm.on_b], storm.narrow) }

test "a move races with the close of its target, and a report on the feeder that it brings" {
  race((_, storm) => [move_b(storm), :close(storm.narrow), :file(4)])
}

test "a move races with a split of the rest, and the merge of its target" {
  race((_, storm) => [
    move_b(storm),
    :split(storm.wide, storm.on_a),
    :merge(storm.narrow, storm.wide),
  ])
}

test "a move between repaired incidents races with a report that clears the source" {
  race(:repaired, (cast, storm) => {
    _ = cast.play(edit storm.model, :assign(storm.narrow, cast.blue.id))
    _ = cast.play(edit storm.model, :record(storm.narrow, cast.blue.id, :repaired))
    [move_b(storm), :file(0)]
  })
}

test "a hazard's move races with its clearing, and the repair of its target" {
  race((cast, storm) => {
    fire = cast.start_fire(edit storm)
    _ = cast.play(edit storm.model, :assign(storm.narrow, cast.blue.id))
    [
      :move(storm.wide, [fire], storm.narrow),
      :clear(storm.wide, :crew(cast.red.id), [fire], "Put out"),
      :record(storm.narrow, cast.blue.id, :repaired),
    ]
  })
}

// ## While things fail

// Whatever became of the first try, each request is sent again under its idempotency key.
fn race_with_faults(choose: fn(Storm) -> Action) {
  with_cast(cast => {
    storm = cast.set_up_storm()
    keyed = cast.under_key("k")
    actions: List<Action> = [choose(storm), :file(4)]
    simulate(() => _ = tasks.map_index(2, at => keyed.send(actions[at])))
    wait(30s)  // A write runs on after its client is cut off.

    calls = actions.map(action => Call { action, answer: keyed.ask(action) })
    expect storm.model.explains(calls, incident_views(cast.dee))
  })
}

test "whatever fails, a merge and a report that race each happen once" {
  race_with_faults(storm => :merge(storm.wide, storm.narrow))
}

test "whatever fails, a split and a report that race each happen once" {
  race_with_faults(storm => :split(storm.wide, [storm.on_b]))
}

test "whatever fails, a move and a report that race each happen once" { race_with_faults(move_b) }
