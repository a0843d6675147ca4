import keys
import tasks
import server/scenarios
import ./scenes { add_person, calve, enter_cow, test_keys, with_server }

with scenarios
with Keys, keys.KeyChecks = test_keys()

test "no day belongs to two of a cow's lactations" {
  with_server(() => {
    ann = add_person("ann", :family)
    cow = enter_cow(ann, "A1")
    first = calve(ann, cow, "2026-01-10").int_at("id")
    expect calve(ann, cow, "2027-01-10").text_at("error").contains("can't overlap")
    expect calve(ann, enter_cow(ann, "B2"), "2026-01-10").status() == 201

    expect ann.patch("/lactations/{first}", `{"last_milked_on":"2026-11-10"}`).status() == 204
    expect calve(ann, cow, "2026-11-10").status() == 409
    expect calve(ann, cow, "2026-11-11").status() == 201
    expect ann.patch("/lactations/{first}", `{"last_milked_on":null}`).status() == 409

    // An older lactation can be entered later.
    expect calve(ann, cow, "2025-06-01").status() == 409
    expect calve(ann, cow, "2025-06-01", "2026-01-10").status() == 409
    expect calve(ann, cow, "2025-06-01", "2026-01-09").status() == 201

    expect ann.delete("/lactations/{first}").status() == 204
    expect calve(ann, cow, "2026-02-01", "2026-02-01").status() == 201
  })
}

test "a lactation lies between a cow's birth and today, or the day that she left" {
  with_server(() => {
    ann = add_person("ann", :family)
    cow = enter_cow(ann, "A1", "2024-01-01")
    expect calve(ann, 99, "2026-01-01").status() == 404
    expect calve(ann, cow, "2024-01-01").status() == 409
    expect calve(ann, cow, "2027-03-02").status() == 400
    expect calve(ann, cow, "2026-01-01", "2027-03-02").status() == 400
    expect calve(ann, cow, "2026-01-01", "2025-12-31").status() == 400

    id = calve(ann, cow, "2026-01-01").int_at("id")
    expect ann.patch("/cows/{cow}", `{"born_on":"2026-06-01"}`).status() == 409
    expect ann.patch("/cows/{cow}", `{"left_on":"2026-06-01"}`).status() == 409
    expect ann.patch("/lactations/{id}", `{"last_milked_on":"2026-06-01"}`).status() == 204
    expect ann.patch("/cows/{cow}", `{"left_on":"2026-05-31"}`).status() == 409
    expect ann.patch("/cows/{cow}", `{"left_on":"2026-06-01"}`).status() == 204
    expect calve(ann, cow, "2027-01-01").status() == 409
    expect ann.delete("/cows/{cow}").status() == 409
  })
}

test "when two people record a calving at once, only one is kept" {
  with_server(() => {
    people = [add_person("ann", :family), add_person("bo", :family)]
    cow = enter_cow(people[0], "A1")
    statuses = tasks.map_index(2, i => calve(people[i], cow, "2027-02-1{i}").status())
    expect statuses.has(201) and statuses.has(409)
  })
}

test "a calving that's sent again after a lost reply gets the first answer" {
  with_server(() => {
    ann = add_person("ann", :family)
    (cow, retrying) = (enter_cow(ann, "A1"), ann.with_header("idempotency-key", "k"))
    _ = simulate(only: [:lost_reply], () => calve(retrying, cow, "2027-02-01"))
    expect calve(retrying, cow, "2027-02-01").status() == 201
  })
}

test "a tester or an adviser can't record a calving" {
  with_server(() => {
    cow = enter_cow(add_person("ann", :family), "A1")
    expect calve(add_person("tess", :tester), cow, "2027-02-01").status() == 403
    expect calve(add_person("vic", :adviser), cow, "2027-02-01").status() == 403
  })
}
