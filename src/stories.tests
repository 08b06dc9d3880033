// Compares the server with the model, after each step of a story.
import random
import server/scenarios
import ./cast { Cast, hazards, incident_views, own_reports, with_cast }
import ./helpers { Town, add_customer, both_file, ids_in, set_up_town, with_server }
import ./model { Action, Hazard, Model, Stage, Who }

with scenarios

// A Pick counts back from the newest incident.
type Pick = Int where 0 <= it < 4
type Van = red | blue

type Step =
  | file(Who)
  | merge(Pick, Pick)
  | split(Pick, u8)  // Each bit says whether one of the incident's reports is named.
  | move(Pick, u8, Pick)
  | close(Pick)
  | assign(Pick, Van)
  | offer(Pick, Van)
  | unassign(Pick)
  | record(Pick, Stage)  // Both crews try, whichever is assigned.
  | warn(Who, Hazard)
  | make_safe(Pick, u8)  // Both crews try. Each bit names one of the incident's live hazards.
  | dismiss(Pick, u8)    // Each bit names one of its reports, live or not.

type Story = List<Step> where it.size <= 24

fn named_by(bits: u8, ids: [Int]) -> List<Int> {
  var named = List<Int>()
  for at, id in ids {
    if ((bits >> (at % 8)) & 1) == 1 { named.push(id) }
  }

  named
}

fn Step.actions(self, cast: Cast, model: Model) -> List<Action> {
  ids = model.incident_ids().reversed()
  picked = List.filled_by(4, pick => ids[pick % ids.size])
  match self {
    :file(who) => [:file(who)]
    :merge(source, target) => [:merge(picked[source], picked[target])]
    :split(pick, bits) => [:split(picked[pick], named_by(bits, model.ids_held_by(picked[pick])))]
    :move(source, bits, target) => [
      :move(picked[source], named_by(bits, model.ids_held_by(picked[source])), picked[target]),
    ]
    :close(pick) => [:close(picked[pick])]
    :assign(pick, :red) => [:assign(picked[pick], cast.red.id)]
    :assign(pick, :blue) => [:assign(picked[pick], cast.blue.id)]
    :offer(pick, :red) => [:offer(picked[pick], cast.red.id)]
    :offer(pick, :blue) => [:offer(picked[pick], cast.blue.id)]
    :unassign(pick) => [:assign(picked[pick], none)]
    :record(pick, stage) =>
      [cast.red.id, cast.blue.id].map(crew => { Action.record(picked[pick], crew, stage) })
    :warn(who, hazard) => [:warn(who, hazard)]
    :make_safe(pick, bits) => {
      live = model.hazards().filter(line => line.incident_id == picked[pick]).map(line => line.id)
      [cast.red.id, cast.blue.id].map(crew => {
        Action.clear(picked[pick], :crew(crew), named_by(bits, live), "")
      })
    }
    :dismiss(pick, bits) => {
      named = named_by(bits, model.ids_held_by(picked[pick]))
      [:clear(picked[pick], :dispatcher(cast.dee.id), named, "False alarm {bits}")]
    }
  }
}

// Checks what customers are told against what crews did, whatever the model makes of a stage.
// `mended` has each report that was in an incident when a crew recorded `repaired` there.
fn expect_true_repairs(cast: Cast, mended: Set<Int>) {
  for customer in cast.customers {
    for report in own_reports(customer) {
      if report.stage is some(:repaired) { expect mended.has(report.id) }
    }
  }
}

// Checks each hazard that was reported, and that no clearing has named, without the model.
fn expect_still_live(cast: Cast, uncleared: [Int]) {
  expect hazards(cast.dee).map(line => line.id) == uncleared
  if uncleared.is_empty() { return }
  for customer in cast.customers {
    for report in own_reports(customer).filter(report => uncleared.has(report.id)) {
      expect report.hazard_status is some(:live)
      expect report.status is :open and report.stage is not some(:repaired)
    }
  }
}

fn check_story(story: [Step], first_to_report: [Who] = [0, 1, 3, 4]) {
  with_cast(cast => {
    var model = Model(), mended = Set<Int>(), uncleared = List<Int>()
    for who in first_to_report { _ = cast.play(edit model, :file(who)) }
    for step in story {
      for action in step.actions(cast, model) {
        answer = cast.play(edit model, action)
        if action is :record(id, _, :repaired) and answer.status == 201 {
          mended.extend(model.ids_held_by(id))
        }

        if action is :warn(_, _) { uncleared.push(answer.id) }
        if action is :clear(_, _, named, _) and answer.status == 200 {
          uncleared.retain(id => not named.has(id))
        }
      }

      expect_true_repairs(cast, mended)
      expect_still_live(cast, uncleared)
      cast.expect_same_lists(model)
    }

    cast.expect_same_by_id(model)
  })
}

test "the server agrees with the model through any story" (story: Story) {
  set_time_limit(120s)
  check_story(story)
}

// A drawn story seldom gets as far as a repair, so these begin after one.
type Sequel = List<Step> where it.size <= 8

test "the server agrees with the model after a repair" (other: Stage, sequel: Sequel) {
  set_time_limit(120s)
  opening: List<Step> = [
    :file(2),
    :assign(0, :red),
    :record(0, :repaired),
    :assign(1, :blue),
    :record(1, other),
  ]
  check_story(opening + sequel)
}

// One incident is repaired, and the other is in any of these states.
const repair: List<Step> = [:assign(0, :red), :record(0, :repaired)]

const others: List<List<Step>> = [
  [],
  [:assign(1, :blue)],
  [:assign(1, :blue), :record(1, :repairing)],
  [:assign(1, :blue), :record(1, :repaired)],
  [:assign(1, :red), :record(1, :en_route)],
]

test "the server agrees with the model as a repaired incident is merged with any other" {
  set_time_limit(120s)
  check_story(repair + others[each(0..5)] + [each(Step.merge(0, 1), :merge(1, 0))])
}

test "the server agrees with the model as a report moves to or from a repaired incident" {
  set_time_limit(120s)
  check_story(repair + others[each(0..5)] + [each(Step.move(0, 0b01, 1), :move(1, 0b01, 0))])
}

test "the server agrees with the model as anyone reports after a repair on two feeders" {
  check_story([:merge(0, 1), :assign(1, :red), :record(1, :repaired), :file(each(0..5))])
}

test "the server agrees with the model through merges and splits across feeders" {
  check_story([
    :file(2),
    :assign(0, :red),
    :merge(0, 1),
    :merge(1, 2),
    :split(2, 0b0011),
    :file(0),
    :file(3),
    :file(2),
    :unassign(3),
    :close(0),
    :file(1),
    :split(3, 0b0001),
    :close(0),
    :file(4),
  ])
}

test "the server agrees with the model as two crews' incidents change hands" {
  check_story([
    :file(2),
    :assign(0, :red),
    :record(0, :on_site),
    :assign(2, :blue),
    :record(2, :en_route),
    :merge(0, 1),  // The target has no crew, so it takes Red.
    :record(1, :repairing),
    :merge(1, 2),  // The target keeps Blue.
    :record(1, :repaired),
    :split(2, 0b0110),
    :assign(0, :red),
    :record(0, :repaired),
    :assign(3, :blue),
    :assign(3, :red),
    :record(3, :on_site),
    :unassign(3),
    :close(0),
    :record(0, :repairing),
  ])
}

test "the server agrees with the model beside live and cleared hazards" (sequel: Sequel) {
  set_time_limit(120s)
  opening: List<Step> = [
    :warn(0, :fire),
    :warn(3, :wire_down),
    :assign(1, :red),
    :make_safe(1, 0b01),
  ]
  check_story(opening + sequel)
}

test "the server agrees with the model as hazards meet repairs, and change hands" {
  check_story([
    :assign(0, :red),
    :record(0, :repaired),
    :warn(0, :pole_down),
    :merge(0, 1),
    :record(1, :repaired),
    :assign(1, :blue),
    :make_safe(1, 0b1),
    :record(1, :repaired),
    :warn(0, :pole_down),  // The danger is back.
    :warn(4, :fire),
    :close(1),
    :split(1, 0b101_0000),
    :dismiss(0, 0b11),  // One of these is cleared already.
    :dismiss(0, 0b10),
    :close(0),
    :unassign(1),
    :make_safe(1, 0b1),
  ])
}

test "the server agrees with the model as moves carry hazards and feeders between crews" {
  check_story([
    :assign(0, :red),
    :record(0, :repaired),
    :assign(1, :blue),
    :warn(0, :fire),
    :move(1, 0b101, 0),  // Customer 0's reports go to Red's, which is now on both feeders.
    :record(0, :repaired),
    :make_safe(0, 0b1),
    :move(0, 0b0110, 1),  // It leaves feeder B.
    :file(1),
    :file(0),
    :file(3),
    :close(0),
    :move(1, 0b1, 0),
  ])
}

// ## Which crew an incident keeps

// Each thing that a crew may have done on an incident, where `who` has reported.
fn histories(id: Int, crew: Int, who: Who) -> List<List<Action>> {
  cleared: List<Action> = [:assign(id, crew), :record(id, crew, :repaired), :file(who)]
  [
    [],
    [:assign(id, crew)],
    [:assign(id, crew), :record(id, crew, :repairing)],
    [:assign(id, crew), :record(id, crew, :repaired)],
    cleared + [:assign(id, crew)],
    cleared + [:record(id, crew, :en_route)],
    cleared + [:assign(id, none), :assign(id, crew)],
  ]
}

test "the server agrees with the model as either crew is offered an incident with any history" {
  (past, is_red) = (each(0..7), each(true, false))
  with_cast(cast => {
    var model = Model()
    id = cast.play(edit model, :file(0)).incident
    for action in histories(id, cast.red.id, 0)[past] { _ = cast.play(edit model, action) }
    _ = cast.play(edit model, :offer(id, if is_red { cast.red.id } else { cast.blue.id }))
    cast.expect_same_lists(model)
  })
}

// The second merge shows whether the crew that the first one kept had finished.
test "the server agrees with the model as crews with any two histories are merged, and then a third" {
  set_time_limit(120s)
  (reds, blues) = (each(0..7), each(0..7))
  with_cast(cast => {
    var model = Model()
    (red, blue) = (cast.red.id, cast.blue.id)
    ids = List.filled_by(3, who => cast.play(edit model, :file(who)).incident)
    past = histories(ids[0], red, 0)[reds] + histories(ids[1], blue, 1)[blues]
    third: List<Action> = [:assign(ids[2], red), :record(ids[2], red, :on_site)]
    for action in past + third { _ = cast.play(edit model, action) }
    for source in [ids[0], ids[2]] {
      _ = cast.play(edit model, :merge(source, ids[1]))
      expect incident_views(cast.dee) == model.seen_by_dispatcher()
    }
  })
}

// ## Where a first report goes

// A drawn story is seldom long enough to leave several incidents on a feeder.
fn regroupings(seed: u64, count: Size) -> List<Step> {
  var rng = random.new(seed)
  List.filled_by(count, _ => {
    (source, bits) = (rng.below(4), u8(rng.below(256)))
    target = (source + 1 + rng.below(3)) % 4
    match rng.below(5) {
      0 => Step.merge(source, target)
      1 => :split(source, bits)
      else => :move(source, bits, target)
    }
  })
}

test "the server agrees with the model as first reports follow any regrouping" (seed: u64) {
  set_time_limit(120s)
  check_story(regroupings(seed, 8) + [:file(3), :file(4), :file(0)], [0, 0, 0, 1, 1, 1, 2, 2])
}

// This has no model, and so doesn't rest on the rule that picks an incident.
test "moving or splitting off neighbors' reports never changes where a first report goes" (
  seed: u64,
) {
  set_time_limit(120s)
  with_server(() => {
    Town { dee, north, south, ann, bo, cy, .. } = set_up_town()
    _ = cy.file()
    _ = both_file(ann, bo)
    feeders: List<(Text, Int)> = [("North", north), ("South", south)]
    var joined = feeders.map(((_, id)) => add_customer("new", id).file().incident_id)
    for step in regroupings(seed, 12) {
      open = ids_in(dee.client.get("/incidents?status=open"))
      picked = List.filled_by(4, pick => open[pick % open.size])
      _ = match step {
        :merge(source, target) => dee.merge(picked[source], picked[target])
        :split(pick, bits) =>
          dee.split(picked[pick], named_by(bits, dee.report_ids_in(picked[pick])))
        :move(source, bits, target) => dee.move(
          picked[source],
          named_by(bits, dee.report_ids_in(picked[source])),
          picked[target],
        )
        else => panic("that isn't a regrouping")
      }

      for at, (name, id) in feeders {
        is_still_there = dee.incident(joined[at]).json_at("feeders").contains(name)
        next = add_customer("new", id).file().incident_id
        if is_still_there and step is not :merge(_, _) { expect next == joined[at] }
        joined[at] = next
      }
    }
  })
}
