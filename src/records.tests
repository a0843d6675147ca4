// The proofs start from the herd's histories. This covers the way there: it makes generated changes
// to both the server and a plain model, and expects each report to be the one for the model's herd.
import json
import keys
import server/scenarios { TestClient }
import ./breeding
import ./daughters { Side }
import ./drops
import ./lactation { Measure }
import ./ranking
import ./samples { date, day_at }
import ./scenes { add_person, enter_cow, test_keys, with_server }
import ./units { to_kg }

with scenarios
with Keys, keys.KeyChecks = test_keys()

// With so few days and cows, changes often meet each other, and fall on a report's own day.
type Day = Int where 0 <= it <= 7
type CowId = Int where 1 <= it <= 4
type Amount = Int where 0 <= it <= 20
type Kind = morning | evening | butterfat

// Some of the days are neighbors, and others are just far enough apart for a lactation to be
// scored.
fn date_of(day: Day) -> Date { day_at([0, 59, 60, 61, 118, 119, 120, 179][day]) }

data Span { cow: CowId, first: Day, last: Day? }
data Slot { cow: CowId, day: Day, kind: Kind }

type Change =
  | calve(Span)
  | redate(Span)  // Changes the dates of the first lactation that was entered for her.
  | record(Slot, Amount)
  | erase(Slot)

// A lactation's id is its key. An amount is in kilograms or percent.
data Model { spans: Map<Int, Span> = Map(), results: Map<Slot, Amount> = Map() }

fn Span.has(self, cow: Int, day: Int) -> Bool { @cow == cow and @first <= day <= (@last else day) }

// No day is in two of a cow's lactations, and each of her results is in one.
fn Model.is_sound(self) -> Bool {
  @spans.all((_, span) => @spans.count((_, other) => other.has(span.cow, span.first)) == 1)
    and @results.all((slot, _) => @spans.any((_, span) => span.has(slot.cow, slot.day)))
}

fn Slot.path(self) -> Text {
  match @kind {
    :morning | :evening => "/cows/{@cow}/weights/{date_of(@day)}/{@kind.name}"
    :butterfat => "/cows/{@cow}/butterfat/{date_of(@day)}"
  }
}

data Dates { calved_on: Date, last_milked_on: Date? }
Dates is json.Json { writes_null = true }

fn Span.body(self) -> Text {
  json.encode(Dates { calved_on: date_of(@first), last_milked_on: @last.map(day => date_of(day)) })
}

// Sends a change to the server, expects the right status, and keeps the change if it was accepted.
fn Model.apply(edit self, change: Change, family: TestClient, tester: TestClient) {
  var next = copy self, status = 204
  reply = match change {
    :calve(span) => family.post("/cows/{span.cow}/lactations", span.body())
    :redate(span) => family.patch("/lactations/{span.cow}", span.body())
    :record(slot, amount) if slot.kind is :butterfat =>
      tester.put(slot.path(), json.object().put("percent", amount).finish())
    :record(slot, amount) => family.put(slot.path(), json.object().put("kg", amount).finish())
    :erase(slot) if slot.kind is :butterfat => tester.delete(slot.path())
    :erase(slot) => family.delete(slot.path())
  }

  match change {
    :calve(span) => {
      next.spans[if reply.status() == 201 { reply.int_at("id") } else { 0 }] = span
      status = 201
    }
    :redate(span) => next.spans[span.cow] = span
    :record(slot, amount) => next.results[slot] = amount
    :erase(slot) => if next.results.swap_remove(slot) is none {
      status = if @spans.any((_, span) => span.has(slot.cow, slot.day)) { 404 } else { 409 }
    }
  }

  if not next.is_sound() { status = 409 }
  if next.spans.any((_, span) => span.last is some(last) and last < span.first) { status = 400 }
  expect reply.status() == status
  if status < 400 { self = next }
}

// Cow 1 is the dam of cow 2, and cow 4 has a sire. All four are old enough to be herdmates.
fn cow_with(id: Int) -> Cow {
  Cow {
    id,
    tag: "C{id}",
    name: none,
    born_on: date("201{id}-01-01"),
    dam_id: if id == 2 { 1 } else { none },
    sire: if id == 4 { "Duke" } else { none },
    left_on: none,
    do_not_breed_since: none,
  }
}

fn Model.lactation(self, id: Int, span: Span, as_of: Day) -> Lactation {
  var milk = List<Reading>(), butterfat = List<Reading>(), last_weighed_on: Date? = none
  for day in span.first..=min(span.last else as_of, as_of) {
    amounts =
      Kind.all.map(kind => @results.get(Slot { cow: span.cow, day, kind }).map(it => Int(it)))
    [morning, evening, fat] = amounts else panic("there are three kinds")
    if morning is some(a) and evening is some(b) {
      milk.push(Reading { day: date_of(day).day_number(), level: 1000 * (a + b) })
    }

    if fat is some(percent) {
      butterfat.push(Reading { day: date_of(day).day_number(), level: 100 * percent })
    }

    if (morning else evening) is not none { last_weighed_on = date_of(day) }
  }

  Lactation {
    id,
    calved_on: date_of(span.first),
    last_milked_on: span.last.map(day => date_of(day)),
    milk: Curve { readings: milk },
    butterfat: Curve { readings: butterfat },
    last_weighed_on,
  }
}

fn Model.history(self, cow: Int, as_of: Day) -> History {
  lactations = @spans.filter_map((id, span) => {
    if span.cow == cow and span.first <= as_of { some(@lactation(id, span, as_of)) } else { none }
  })

  History { cow: cow_with(cow), lactations: lactations.sorted_by(milked => milked.calved_on) }
}

fn Model.expect_reports(self, reader: TestClient, day: Day, by: Measure) {
  (histories, as_of) = (List.filled_by(4, i => @history(i + 1, day)), date_of(day))
  query = "?as_of={as_of}&by={by.name}"
  expect reader.get("/drops?as_of={as_of}").body == json.encode(drops.find(histories, as_of))
  expect reader.get("/rankings{query}").body == json.encode(ranking.rankings(histories, by, as_of))
  expect reader.get("/cows/2/herdmates{query}").body
    == json.encode(ranking.group_of(2, histories, by, as_of))
  expect reader.get("/breeding-list{query}&sire=duke").body
    == json.encode(breeding.list(histories, by, as_of, "duke"))
  for side in Side.all {
    expect reader.get("/daughters/{side.name}{query}").body
      == json.encode(daughters.by_parent(histories, side, by, as_of))
  }

  for history in histories {
    reply = reader.get("/cows/{history.cow.id}/lactations{query}")
    expect reply.int_at("lactations.size") == history.lactations.size
    for i, milked in history.lactations {
      expect reply.int_at("lactations.{i}.days_in_milk") == milked.days_in_milk(as_of)
      expect reply.json_at("lactations.{i}.{by.name}_kg")
        == json.encode(milked.total_grams(by, as_of).map(to_kg))
    }
  }
}

// Each cow calves on day 2, and is tested on days 3 and 5. Cow 1 drops.
fn enter_modeled_herd(family: TestClient, tester: TestClient) -> Model {
  var model = Model {}
  for cow in 1..=4 {
    hers = cow_with(cow)
    expect enter_cow(family, hers.tag, "{hers.born_on}", hers.sire, hers.dam_id) == cow
    model.apply(
      :calve(Span { cow, first: 2, last: if cow == 3 { 5 } else { none } }),
      family,
      tester,
    )
    for kind in Kind.all {
      model.apply(:record(Slot { cow, day: 3, kind }, 10 + cow), family, tester)
      model.apply(:record(Slot { cow, day: 5, kind }, 5 * cow), family, tester)
    }
  }

  expect family.get("/rankings?by=fat").int_at("ranked.size") == 4
  model
}

fn expect_agreement(changes: [Change], days: [Day], measures: [Measure]) {
  with_server(() => {
    (family, tester) = (add_person("ann", :family), add_person("tess", :tester))
    var model = enter_modeled_herd(family, tester)
    for change in changes { model.apply(change, family, tester) }
    for day in days {
      for by in measures { model.expect_reports(family, day, by) }
    }
  })
}

test "each day's reports have the records up to that day, and none after it" {
  changes: List<Change> = [
    :calve(Span { cow: 2, first: 0, last: 1 }),
    :record(Slot { cow: 2, day: 0, kind: :morning }, 8),
    :record(Slot { cow: 2, day: 0, kind: :evening }, 6),
    :record(Slot { cow: 2, day: 1, kind: :morning }, 7),
    :record(Slot { cow: 2, day: 1, kind: :evening }, 0),
    :record(Slot { cow: 4, day: 6, kind: :evening }, 9),
    :record(Slot { cow: 4, day: 4, kind: :butterfat }, 3),
    :calve(Span { cow: 3, first: 6, last: none }),
    :erase(Slot { cow: 3, day: 3, kind: :butterfat }),
    :erase(Slot { cow: 3, day: 5, kind: :morning }),
  ]
  expect_agreement(changes, [0, 1, 2, 3, 4, 5, 6, 7], Measure.all)
}

type Changes = List<Change> where it.size <= 16

test "the server agrees with a plain model of the records" (
  changes: Changes,
  day: Day,
  by: Measure,
) {
  set_time_limit(2m)
  expect_agreement(changes, [day, 7], [by])
}
