// The routes for the herd's cows.
import error
import json { Json }
import sql { Row }
import server/db { Page, Tx }
import server/http { Created, SignedIn }
import server/owned
import server/row
import server/verbs { Verbs }
import ./access { Bearer, Family }
import ./api { Added, Name, NameToFind }
import ./calendar { RecordDate }
import ./herd { Cow }
import ./names

pub fn add_routes(edit router: http.Router<Bearer>) {
  router.query("GET /cows", list_cows)
  router.query("GET /cows/:id", show_cow)
  router.change("POST /cows", add_cow)
  router.change("PATCH /cows/:id", correct_cow)
  router.change("DELETE /cows/:id", remove_cow)
}

// Fails with 404 if there's no such cow.
pub fn find(edit tx: Tx, id: Int) -> Cow { error.found(tx.find<Cow>(access.cows(), id)) }

data Tagged is Row { id: Int, tag: Text }

// The database can't compare names as we do, so this reads every tag. There may be several cows,
// from before their tags counted as the same.
fn ids_tagged(edit tx: Tx, tag: Str) -> List<Int> {
  wanted = names.key(tag)
  on_record = tx.all<Tagged>("select id, tag from {access.cows()}")
  on_record.filter(cow => names.key(cow.tag) == wanted).map(cow => cow.id)
}

// Transactions are serializable, so the tag is still free when this one commits.
fn refuse_taken(edit tx: Tx, tag: Str) {
  if not ids_tagged(edit tx, tag).is_empty() { fail error.conflict("it already exists") }
}

data Filter is http.Query { tag: NameToFind? = none }

fn list_cows(
  _: SignedIn<Bearer>,
  edit tx: Tx,
  filter: Filter,
  paging: owned.Wanted<500>,
) -> Page<Cow> {
  var rows = access.cows()
  if filter.tag is some(tag) {
    ids = ids_tagged(edit tx, tag)
    rows = rows.where("id = any({ids})")
  }

  tx.page<Cow>(rows, "id", paging.page())
}

fn show_cow(_: SignedIn<Bearer>, edit tx: Tx, id: Int) -> Cow { find(edit tx, id) }

data Details is Json, Row {
  tag: Name,
  name: Name? = none,
  born_on: RecordDate,
  dam_id: Int? = none,
  sire: Name? = none,
  left_on: RecordDate? = none,
  do_not_breed_since: RecordDate? = none,
}

// The rules that involve other rows are the database's.
fn Details.check(self) {
  calendar.refuse_future("born_on", @born_on)
  calendar.refuse_future("left_on", @left_on)
  if @left_on is some(left_on) and left_on < @born_on {
    fail error.bad_request("a cow can't leave before she's born")
  }

  calendar.refuse_future("do_not_breed_since", @do_not_breed_since)
  if @do_not_breed_since is some(marked_on) and marked_on < @born_on {
    fail error.bad_request("a cow can't be marked as not for breeding before she's born")
  }
}

fn add_cow(family: Family, edit tx: Tx, new: Details) -> Created<Added> {
  new.check()
  refuse_taken(edit tx, new.tag)
  Created(row.required(tx.execute_one<Added>("""
    insert into {family.cows()} (tag, name, born_on, dam_id, sire, left_on, do_not_breed_since)
    values ({new.tag}, {new.name}, {new.born_on}, {new.dam_id}, {new.sire}, {new.left_on},
      {new.do_not_breed_since})
    returning *
    """)))
}

data Editable is Row { id: Int, details: Details }

fn correct_cow(family: Family, edit tx: Tx, id: Int, patch: http.Patch<Details>) {
  before = error.found(tx.find<Editable>(family.cows(), id))
  details = patch.applied_to(before.details)
  details.check()
  if names.key(details.tag) != names.key(before.details.tag) { refuse_taken(edit tx, details.tag) }
  tx.save(family.cows(), before, Editable { id, details })
}

// This is for a cow who was entered by mistake. Foreign keys keep one who has any records.
fn remove_cow(family: Family, edit tx: Tx, id: Int) {
  tx.must_change("delete from {family.cows()} where id = {id}")
}
