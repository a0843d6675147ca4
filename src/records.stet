// Reads cows' histories from the database, as they stood on a given day. Later calvings and results
// are left out, so a report for a past day shows what could be known then.
import sql { Row }
import time { Date }
import server/db { Tx }
import ./access { Lactations }
import ./curve { Curve, Level, Reading }
import ./herd { Cow, History }
import ./lactation { Lactation }

data ReadingRow is Row { lactation_id: Int, day: Date, level: Level }

// The rows have to be in order of lactation, and then of day.
fn curves_by_lactation(rows: [ReadingRow]) -> Map<Int, Curve> {
  var curves = Map<Int, Curve>()
  for run in rows.chunks_by(row => row.lactation_id) {
    readings = run.map(row => Reading { day: row.day.day_number(), level: row.level })
    curves[run[0].lactation_id] = Curve { readings }
  }

  curves
}

data LactationRow is Row {
  id: Int,
  cow_id: Int,
  calved_on: Date,
  last_milked_on: Date?,
  last_weighed_on: Date?,
}

fn lactations_by_cow(
  edit tx: Tx,
  wanted: sql.Rows<Lactations>,
  as_of: Date,
) -> Map<Int, List<Lactation>> {
  // One milking alone would look like half a day's yield, so a day counts once it has both.
  var milk = curves_by_lactation(tx.all<ReadingRow>("""
    select lactation_id, day, (sum(kg) * 1000)::int as level from {access.weighings()}
    where day <= {as_of} and lactation_id in (select id from {wanted})
    group by lactation_id, day having count(*) = 2
    order by lactation_id, day
    """))
  var butterfat = curves_by_lactation(tx.all<ReadingRow>("""
    select lactation_id, day, (percent * 100)::int as level from {access.fat_results()}
    where day <= {as_of} and lactation_id in (select id from {wanted})
    order by lactation_id, day
    """))
  rows = tx.all<LactationRow>("""
    select id, cow_id, calved_on, last_milked_on,
      (select max(day) from {access.weighings()}
        where lactation_id = lactation.id and day <= {as_of}) as last_weighed_on
    from {wanted} where calved_on <= {as_of} order by calved_on
    """)

  var by_cow = Map<Int, List<Lactation>>()
  for row in rows {
    by_cow.get_or_insert(row.cow_id, []).push(Lactation {
      id: row.id,
      calved_on: row.calved_on,
      last_milked_on: row.last_milked_on,
      milk: milk.swap_remove(row.id) else Curve {},
      butterfat: butterfat.swap_remove(row.id) else Curve {},
      last_weighed_on: row.last_weighed_on,
    })
  }

  by_cow
}

pub fn lactations_of(edit tx: Tx, cow_id: Int, as_of: Date) -> List<Lactation> {
  hers = access.lactations().where("cow_id = {cow_id}")
  lactations_by_cow(edit tx, hers, as_of).get(cow_id) else []
}

// This includes the cows who have left.
pub fn whole_herd(edit tx: Tx, as_of: Date) -> List<History> {
  var by_cow = lactations_by_cow(edit tx, access.lactations(), as_of)
  cows = tx.all<Cow>("select * from {access.cows()} order by id")
  cows.map(cow => History { cow, lactations: by_cow.swap_remove(cow.id) else [] })
}
