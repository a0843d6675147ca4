// The routes for a test day's results. The family weighs each milking, and a tester adds the
// butterfat. Sending a result again replaces it.
import error
import json { Json }
import sql { Row }
import time { Date }
import server/db { Tx }
import server/http
import server/verbs { Verbs }
import ./access { Bearer, Family, Tester }
import ./calendar { RecordDate }
import ./cows
import ./units { FatPercent, Kg }

pub fn add_routes(edit router: http.Router<Bearer>) {
  router.change("PUT /cows/:cow_id/weights/:day/:milking", put_weight)
  router.change("DELETE /cows/:cow_id/weights/:day/:milking", remove_weight)
  router.change("PUT /cows/:cow_id/butterfat/:day", put_butterfat)
  router.change("DELETE /cows/:cow_id/butterfat/:day", remove_butterfat)
}

// The id of the lactation that this day's results belong to.
fn lactation_on(edit tx: Tx, cow_id: Int, day: Date) -> Int {
  cow = cows.find(edit tx, cow_id)
  calendar.refuse_future("day", day)
  tx.one<Int>("""
    select id from {access.lactations()}
    where cow_id = {cow.id} and calved_on <= {day}
      and (last_milked_on is null or last_milked_on >= {day})
    """)
    else fail error.conflict("she wasn't being milked on that day", code: "not_in_milk")
}

type Milking = morning | evening
Milking is Json, Row

// No cow comes near the upper bounds of a weight or of butterfat. They catch a lost decimal point.
type MilkingKg = Kg where 0 <= it <= 100
data Weight is Json { kg: MilkingKg }

fn put_weight(
  family: Family,
  edit tx: Tx,
  cow_id: Int,
  day: RecordDate,
  milking: Milking,
  weight: Weight,
) {
  lactation_id = lactation_on(edit tx, cow_id, day)
  tx.execute("""
    insert into {family.weighings()} (lactation_id, day, milking, kg)
    values ({lactation_id}, {day}, {milking}, {weight.kg})
    on conflict (lactation_id, day, milking) do update set kg = excluded.kg
    """)
}

fn remove_weight(family: Family, edit tx: Tx, cow_id: Int, day: RecordDate, milking: Milking) {
  lactation_id = lactation_on(edit tx, cow_id, day)
  tx.must_change("""
    delete from {family.weighings()}
    where lactation_id = {lactation_id} and day = {day} and milking = {milking}
    """)
}

type MilkFat = FatPercent where 0 <= it <= 20
data Butterfat is Json { percent: MilkFat }

fn put_butterfat(tester: Tester, edit tx: Tx, cow_id: Int, day: RecordDate, butterfat: Butterfat) {
  lactation_id = lactation_on(edit tx, cow_id, day)
  tx.execute("""
    insert into {tester.fat_results()} (lactation_id, day, percent)
    values ({lactation_id}, {day}, {butterfat.percent})
    on conflict (lactation_id, day) do update set percent = excluded.percent
    """)
}

fn remove_butterfat(tester: Tester, edit tx: Tx, cow_id: Int, day: RecordDate) {
  lactation_id = lactation_on(edit tx, cow_id, day)
  tx.must_change(
    "delete from {tester.fat_results()} where lactation_id = {lactation_id} and day = {day}"
  )
}
