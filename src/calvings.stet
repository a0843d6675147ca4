// The routes that begin and end a lactation. The database refuses dates that contradict the cow's
// other records (database.stet).
import error
import json { Json }
import sql { Row }
import server/db { Tx }
import server/http { Created }
import server/row
import server/verbs { Verbs }
import ./access { Bearer, Family }
import ./api { Added }
import ./calendar { RecordDate }
import ./cows

pub fn add_routes(edit router: http.Router<Bearer>) {
  router.change("POST /cows/:cow_id/lactations", add_calving)
  router.change("PATCH /lactations/:id", change_dates)
  router.change("DELETE /lactations/:id", remove_calving)
}

data Dates is Json, Row { calved_on: RecordDate, last_milked_on: RecordDate? = none }

fn Dates.check(self) {
  calendar.refuse_future("calved_on", @calved_on)
  calendar.refuse_future("last_milked_on", @last_milked_on)
  if @last_milked_on is some(last) and last < @calved_on {
    fail error.bad_request("milking can't stop before she calves")
  }
}

fn add_calving(family: Family, edit tx: Tx, cow_id: Int, dates: Dates) -> Created<Added> {
  cow = cows.find(edit tx, cow_id)
  dates.check()
  Created(row.required(tx.execute_one<Added>("""
    insert into {family.lactations()} (cow_id, calved_on, last_milked_on)
    values ({cow.id}, {dates.calved_on}, {dates.last_milked_on})
    returning *
    """)))
}

data Editable is Row { id: Int, dates: Dates }

// This is how the family says that milking has stopped, and how they correct either date.
fn change_dates(family: Family, edit tx: Tx, id: Int, patch: http.Patch<Dates>) {
  before = error.found(tx.find<Editable>(family.lactations(), id))
  dates = patch.applied_to(before.dates)
  dates.check()
  tx.save(family.lactations(), before, Editable { id, dates })
}

fn remove_calving(family: Family, edit tx: Tx, id: Int) {
  tx.must_change("delete from {family.lactations()} where id = {id}")
}
