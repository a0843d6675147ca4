// GET /daughters/sires and /daughters/dams, on the running server.
import keys
import server/scenarios
import ../scenes { add_person, enter_cow, owner, test_keys, with_server }
import ./helpers { enter_four_cows, enter_three_sires_daughters, rows, sires }

with scenarios
with Keys, keys.KeyChecks = test_keys()

test "an adviser compares daughters by sire and by dam" {
  with_server(() => {
    (ann, vic) = (add_person("ann", :family), add_person("vic", :adviser))
    enter_four_cows(ann)
    _ = enter_cow(ann, "Old", "2020-01-01")
    _ = ann.patch("/cows/4", `{"sire":"Duke","dam_id":5}`)
    expect vic.get("/daughters/sires").json_at("parents")
      == `[{"name":"Duke","percent_of_herdmates":133.3,"daughters_scored":1,"daughters":`
        + `[{"cow_id":4,"tag":"C4","percent_of_herdmates":133.3,"lactations_scored":1}],`
        + `"dam":null}]`
    expect vic.get("/daughters/dams").text_at("parents.0.name") == "Old"
    expect vic.get("/daughters/dams?by=fat").int_at("parents.0.daughters_scored") == 0
    expect vic.get("/daughters/aunts").status() == 404
  })
}

test "equal sires keep their order, and a sire or a daughter with no score comes last" {
  with_server(() => {
    enter_three_sires_daughters()
    expect sires() == ["Rex 100.0", "Duke 100.0", "Max null"]
    report = owner().get("/daughters/sires?as_of=2026-12-01")
    expect report.int_at("parents.0.daughters_scored") == 2
    expect rows(report, "parents.0.daughters", ["tag", "percent_of_herdmates"])
      == ["D 110.0", "C 90.0", "B null"]
  })
}
