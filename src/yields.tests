import keys
import server/scenarios { kill, start }
import ./scenes { add_person, calve, enter_cow, test_keys, weigh, with_server }

with scenarios
with Keys, keys.KeyChecks = test_keys()

test "each lactation is totalled from its own tests, and the dry days between count for nothing" {
  with_server(() => {
    (ann, tess) = (add_person("ann", :family), add_person("tess", :tester))
    cow = enter_cow(ann, "A1")
    _ = calve(ann, cow, "2027-02-20")
    _ = calve(ann, cow, "2026-01-01", "2026-01-20")
    weigh(ann, cow, "2027-02-25", 20.25, 19.5)
    weigh(ann, cow, "2026-01-15", 16, 14)
    weigh(ann, cow, "2026-01-05", 11, 9)
    _ = tess.put("/cows/{cow}/butterfat/2026-01-05", `{"percent":4.1}`)

    kill()
    start([])
    reply = ann.get("/cows/{cow}/lactations")
    expect reply.json_at("lactations.0")
      == `{"id":2,"calved_on":"2026-01-01","last_milked_on":"2026-01-20","days_in_milk":20,`
        + `"test_days":2,"milk_kg":505.00,"fat_kg":20.71}`
    expect reply.json_at("lactations.1")
      == `{"id":1,"calved_on":"2027-02-20","last_milked_on":null,"days_in_milk":10,`
        + `"test_days":1,"milk_kg":397.50,"fat_kg":null}`

    // On the 10th, only the first test had been taken.
    earlier = ann.get("/cows/{cow}/lactations?as_of=2026-01-10")
    expect earlier.int_at("lactations.size") == 1
    expect earlier.json_at("lactations.0.milk_kg") == "200.00"
    expect ann.get("/cows/{cow}/lactations?as_of=2027-03-02").status() == 400
  })
}

test "a day with one milking weighed is shown, but isn't counted until it has the other" {
  with_server(() => {
    (ann, tess) = (add_person("ann", :family), add_person("tess", :tester))
    for tag in ["A1", "B2"] { _ = calve(ann, enter_cow(ann, tag), "2027-02-20") }
    weigh(ann, 2, "2027-03-01", 30, 30)
    _ = ann.put("/cows/1/weights/2027-03-01/morning", `{"kg":12}`)
    _ = tess.put("/cows/1/butterfat/2027-03-01", `{"percent":3.95}`)
    expect ann.get("/cows/1/test-days").json_at("items")
      == `[{"day":"2027-03-01","morning_kg":12.00,"evening_kg":null,"fat_percent":3.95}]`
    expect ann.get("/cows/1/lactations").json_at("lactations.0.milk_kg") == "null"

    _ = ann.put("/cows/1/weights/2027-03-01/evening", `{"kg":0}`)
    expect ann.get("/cows/1/lactations").json_at("lactations.0.milk_kg") == "120.00"
    expect ann.get("/cows/3/lactations").status() == 404
    expect ann.get("/cows/3/test-days").status() == 404
  })
}
