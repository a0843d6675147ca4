// The routes that show one cow's results, and the totals that are estimated from them.
import json { Json }
import sql { Row }
import time { Date }
import server/db { Page, Tx }
import server/http { SignedIn }
import server/owned
import server/verbs { Verbs }
import ./access { Bearer }
import ./calendar { AsOf }
import ./cows
import ./lactation { Lactation }
import ./records
import ./units { FatPercent, Kg }

pub fn add_routes(edit router: http.Router<Bearer>) {
  router.query("GET /cows/:cow_id/test-days", list_test_days)
  router.query("GET /cows/:cow_id/lactations", list_lactations)
}

data TestDay { day: Date, morning_kg: Kg?, evening_kg: Kg?, fat_percent: FatPercent? }
TestDay is Json { writes_null = true }
TestDay is Row

fn list_test_days(
  _: SignedIn<Bearer>,
  edit tx: Tx,
  cow_id: Int,
  paging: owned.Wanted<500>,
) -> Page<TestDay> {
  hers = access.lactations().where("cow_id = {cows.find(edit tx, cow_id).id}")
  days: sql.Rows<TestDay> = """
    select day,
      max(kg) filter (where milking = 'morning') as morning_kg,
      max(kg) filter (where milking = 'evening') as evening_kg,
      max(percent) as fat_percent
    from (
      select lactation_id, day, milking, kg, null as percent from {access.weighings()}
      union all
      select lactation_id, day, null, null, percent from {access.fat_results()}) result
    where lactation_id in (select id from {hers})
    group by day
    """
  tx.page<TestDay>(days, "day", paging.page())
}

data Totals {
  id: Int,
  calved_on: Date,
  last_milked_on: Date?,
  days_in_milk: Int,
  test_days: Int,
  milk_kg: Kg?,
  fat_kg: Kg?,
}

Totals is Json { writes_null = true }

spec fn is_in_kg(shown: Kg?, total: Int?) -> Bool {
  grams = total else return shown is none
  shown is some(kg) and -5 <= 10 * kg.units - grams <= 5
}

fn totals(milked: Lactation, as_of: Date) -> Totals {
  claim result.id == milked.id and result.days_in_milk == milked.days_in_milk(as_of)
  claim is_in_kg(result.milk_kg, milked.total_grams(:milk, as_of))
  claim is_in_kg(result.fat_kg, milked.total_grams(:fat, as_of))

  Totals {
    id: milked.id,
    calved_on: milked.calved_on,
    last_milked_on: milked.last_milked_on,
    days_in_milk: milked.days_in_milk(as_of),
    test_days: milked.milk.readings.size,
    milk_kg: milked.total_grams(:milk, as_of).map(units.to_kg),
    fat_kg: milked.total_grams(:fat, as_of).map(units.to_kg),
  }
}

data CowTotals is Json { as_of: Date, lactations: List<Totals> }

fn list_lactations(_: SignedIn<Bearer>, edit tx: Tx, cow_id: Int, query: AsOf) -> CowTotals {
  cow = cows.find(edit tx, cow_id)
  as_of = query.day()
  lactations = records.lactations_of(edit tx, cow.id, as_of)
  CowTotals { as_of, lactations: lactations.map(milked => totals(milked, as_of)) }
}
