// Reads cows' histories from the database, as they stood on a given day. Later calvings and results
// are left out, so a report for a past day shows what could be known then.
import sql { Row }
import time { Date, DayNumber }
import server/db { Tx }
import ./access { Lactations }
import ./curve { Curve, Level, Reading }
import ./herd { Cow, History }
import ./lactation { Lactation }

// A lactation's results come as arrays. With a row for each, a large herd's would hold up a core
// for seconds, and the database would end the idle transaction.
data LactationRow is Row {
  id: Int,
  cow_id: Int,
  calved_on: Date,
  last_milked_on: Date?,
  last_weighed_on: Date?,
  milk_days: List<DayNumber>,
  milk_levels: List<Level>,
  fat_days: List<DayNumber>,
  fat_levels: List<Level>,
}

fn curve_of(days: [DayNumber], levels: [Level]) -> Curve {
  require days.size == levels.size

  Curve { readings: List.filled_by(days.size, i => Reading { day: days[i], level: levels[i] }) }
}

fn lactations_by_cow(
  edit tx: Tx,
  wanted: sql.Rows<Lactations>,
  as_of: Date,
) -> Map<Int, List<Lactation>> {
  // One milking alone would look like half a day's yield, so a day counts once it has both.
  rows = tx.all<LactationRow>("""
    select id, cow_id, calved_on, last_milked_on, milk.*, fat.*
    from {wanted},
      lateral (
        select max(day) as last_weighed_on,
          coalesce(array_agg(day - date 'epoch' order by day) filter (where is_whole), '\{}')
            as milk_days,
          coalesce(array_agg(grams order by day) filter (where is_whole), '\{}') as milk_levels
        from (
          select day, (sum(kg) * 1000)::int as grams, count(*) = 2 as is_whole
          from {access.weighings()} where lactation_id = lactation.id and day <= {as_of}
          group by day) weighed) milk,
      lateral (
        select coalesce(array_agg(day - date 'epoch' order by day), '\{}') as fat_days,
          coalesce(array_agg((percent * 100)::int order by day), '\{}') as fat_levels
        from {access.fat_results()} where lactation_id = lactation.id and day <= {as_of}) fat
    where calved_on <= {as_of} order by calved_on
    """)

  var by_cow = Map<Int, List<Lactation>>()
  for row in rows {
    by_cow.get_or_insert(row.cow_id, []).push(Lactation {
      id: row.id,
      calved_on: row.calved_on,
      last_milked_on: row.last_milked_on,
      milk: curve_of(row.milk_days, row.milk_levels),
      butterfat: curve_of(row.fat_days, row.fat_levels),
      last_weighed_on: row.last_weighed_on,
    })
  }

  by_cow
}

pub fn lactations_of(edit tx: Tx, cow_id: Int, as_of: Date) -> List<Lactation> {
  hers = access.lactations().where("cow_id = {cow_id}")
  lactations_by_cow(edit tx, hers, as_of).get(cow_id) else []
}

// This includes the cows who have left.
pub fn whole_herd(edit tx: Tx, as_of: Date) -> List<History> {
  var by_cow = lactations_by_cow(edit tx, access.lactations(), as_of)
  cows = tx.all<Cow>("select * from {access.cows()} order by id")
  cows.map(cow => History { cow, lactations: by_cow.swap_remove(cow.id) else [] })
}
