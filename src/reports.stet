// The routes for reports on the whole herd. Each reads the records in one snapshot, and gives up
// its database connection before it calculates. Nothing is cached, so a correction shows at once.
import error
import system
import time { Date }
import url
import server/db
import server/http { Request, SignedIn }
import server/verbs { Verbs }
import ./access { Bearer }
import ./api { NameToFind }
import ./breeding { BreedingList }
import ./calendar { AsOf }
import ./daughters { Parents, Side }
import ./drops { Drops }
import ./herd { History }
import ./lactation { Measure }
import ./ranking { Group, Rankings }
import ./records

pub fn add_routes(edit router: http.Router<Bearer>) {
  // A report reads every record, and a caller can't ask for less, so the usual limits on a request
  // don't suit it. The CPU limit is on each stretch between waits, and 60 s is the most allowed.
  unlimited = http.Options { time_limit: forever, cpu: 60s, memory: system.no_limit }
  router.with(unlimited, reports => {
    reports.read("GET /rankings", show_rankings)
    reports.read("GET /cows/:cow_id/herdmates", show_herdmates)
    reports.read("GET /drops", show_drops)
    reports.read("GET /daughters/:of", show_daughters)
    reports.read("GET /breeding-list", show_breeding_list)
  })
}

// The library ignores a name that no input has, so a mistyped `sire` would exclude nobody.
fn refuse_other_parameters(request: Request, taken: [Str]) {
  (_, query) = request.target().cut('?')
  for sent in url.parse_query(query else return) {
    if not taken.has(sent.name) {
      refusal = error.bad_request("isn't a parameter of this report", code: "unknown_name")
      fail error.with_field(refusal, sent.name)
    }
  }
}

fn load_herd(as_of: Date) -> List<History> { db.snapshot(tx => records.whole_herd(edit tx, as_of)) }

data Basis is http.Query { by: Measure = :milk }

fn show_rankings(_: SignedIn<Bearer>, request: Request, basis: Basis, query: AsOf) -> Rankings {
  refuse_other_parameters(request, ["as_of", "by"])
  as_of = query.day()
  histories = load_herd(as_of)
  request.compute(() => ranking.rankings(histories, basis.by, as_of))
}

fn show_herdmates(
  _: SignedIn<Bearer>,
  request: Request,
  cow_id: Int,
  basis: Basis,
  query: AsOf,
) -> Group {
  refuse_other_parameters(request, ["as_of", "by"])
  as_of = query.day()
  histories = load_herd(as_of)
  if not histories.any(history => history.cow.id == cow_id) { fail error.not_found() }
  request.compute(() => ranking.group_of(cow_id, histories, basis.by, as_of))
}

fn show_drops(_: SignedIn<Bearer>, request: Request, query: AsOf) -> Drops {
  refuse_other_parameters(request, ["as_of"])
  as_of = query.day()
  histories = load_herd(as_of)
  request.compute(() => drops.find(histories, as_of))
}

fn show_daughters(
  _: SignedIn<Bearer>,
  request: Request,
  of: Side,
  basis: Basis,
  query: AsOf,
) -> Parents {
  refuse_other_parameters(request, ["as_of", "by"])
  as_of = query.day()
  histories = load_herd(as_of)
  request.compute(() => daughters.by_parent(histories, of, basis.by, as_of))
}

// An empty name is refused, or a blank would quietly let the bull's daughters be ranked.
data Mating { sire: NameToFind? = none }
Mating is http.Query { null_is_none = false }

fn show_breeding_list(
  _: SignedIn<Bearer>,
  request: Request,
  basis: Basis,
  mating: Mating,
  query: AsOf,
) -> BreedingList {
  refuse_other_parameters(request, ["as_of", "by", "sire"])
  as_of = query.day()
  histories = load_herd(as_of)
  request.compute(() => breeding.list(histories, basis.by, as_of, mating.sire))
}
