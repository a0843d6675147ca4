// The routes for reports on the whole herd. Each reads the records in one snapshot, and gives up
// its database connection before it calculates. Nothing is cached, so a correction shows at once.
import error
import format
import system
import time { Date }
import url
import server/db
import server/http { Request, SignedIn }
import server/verbs { Verbs }
import ./access { Bearer }
import ./api { NameToFind }
import ./breeding { BreedingList }
import ./calendar { AsOf }
import ./daughters { Parents, Side }
import ./drops { Drops }
import ./herd { History }
import ./lactation { Measure }
import ./ranking { Group, Rankings }
import ./records

pub fn add_routes(edit router: http.Router<Bearer>) {
  // A report reads every record, and a caller can't ask for less, so the usual limits on a request
  // don't suit it. Only the one on CPU time is left. That's on each stretch between waits, and 60 s
  // is the most allowed.
  generous_limits = http.Options { time_limit: forever, cpu: 60s, memory: system.no_limit }
  router.with(generous_limits, reports => {
    reports.read("GET /rankings", show_rankings)
    reports.read("GET /cows/:cow_id/herdmates", show_herdmates)
    reports.read("GET /drops", show_drops)
    reports.read("GET /daughters/:of", show_daughters)
    reports.read("GET /breeding-list", show_breeding_list)
  })
}

const declared_names<Q: http.Query>: List<Str> = format.names_of<Q, http.InQuery>()

// The parameters that a handler reads through this input.
fn names_in<Q: http.Query>(_input: Q) -> List<Str> { declared_names<Q> }

// The library ignores a name that no input has, so a mistyped `sire` would exclude nobody.
fn refuse_other_parameters(request: Request, taken: [Str]) {
  (_, query) = request.target().cut('?')
  for sent in url.parse_query(query else return) {
    if not taken.has(sent.name) {
      refusal = error.bad_request("isn't a parameter of this report", code: "unknown_name")
      fail error.with_field(refusal, sent.name)
    }
  }
}

data Snapshot { as_of: Date, histories: List<History> }

// How every report begins. `other_names` are the parameters that it takes besides those of `query`.
fn load_herd(request: Request, query: AsOf, other_names: [Str] = []) -> Snapshot {
  refuse_other_parameters(request, names_in(query) + other_names)
  as_of = query.day()
  Snapshot { as_of, histories: db.snapshot(tx => records.whole_herd(edit tx, as_of)) }
}

data Basis is http.Query { by: Measure = :milk }

fn show_rankings(_: SignedIn<Bearer>, request: Request, basis: Basis, query: AsOf) -> Rankings {
  Snapshot { as_of, histories } = load_herd(request, query, names_in(basis))
  request.compute(() => ranking.rankings(histories, basis.by, as_of))
}

fn show_herdmates(
  _: SignedIn<Bearer>,
  request: Request,
  cow_id: Int,
  basis: Basis,
  query: AsOf,
) -> Group {
  Snapshot { as_of, histories } = load_herd(request, query, names_in(basis))
  if not histories.any(history => history.cow.id == cow_id) { fail error.not_found() }
  request.compute(() => ranking.group_of(cow_id, histories, basis.by, as_of))
}

fn show_drops(_: SignedIn<Bearer>, request: Request, query: AsOf) -> Drops {
  Snapshot { as_of, histories } = load_herd(request, query)
  request.compute(() => drops.find(histories, as_of))
}

fn show_daughters(
  _: SignedIn<Bearer>,
  request: Request,
  of: Side,
  basis: Basis,
  query: AsOf,
) -> Parents {
  Snapshot { as_of, histories } = load_herd(request, query, names_in(basis))
  request.compute(() => daughters.by_parent(histories, of, basis.by, as_of))
}

// An empty name is refused, or a blank would quietly let the bull's daughters be ranked.
data Mating { sire: NameToFind? = none }
Mating is http.Query { null_is_none = false }

fn show_breeding_list(
  _: SignedIn<Bearer>,
  request: Request,
  basis: Basis,
  mating: Mating,
  query: AsOf,
) -> BreedingList {
  Snapshot { as_of, histories } = load_herd(request, query, names_in(basis) + names_in(mating))
  request.compute(() => breeding.list(histories, basis.by, as_of, mating.sire))
}
