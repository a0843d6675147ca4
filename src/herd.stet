// The herd's records as the calculations see them.
import json { Json }
import sql { Row }
import time { Date }
import ./lactation { Lactation }
import ./names

pub data Cow {
  id: Int,
  tag: Text,
  name: Text?,
  born_on: Date,
  dam_id: Int?,    // Her mother, if she's in these records.
  sire: Text?,     // Her father's name or code.
  left_on: Date?,  // The day that she was sold or died.
  do_not_breed_since: Date?,
}

pub Cow is Json { writes_null = true }
pub Cow is Row

pub fn Cow.has_left(self, as_of: Date) -> Bool {
  claim result == (@left_on is some(left) and time.epoch_day(left) <= time.epoch_day(as_of))

  @left_on is some(day) and day <= as_of
}

pub spec fn dams_dam_id(cow: Cow, cows: [Cow]) -> Int? {
  dam = try cows.first_where(other => other.id == cow.dam_id)
  dam.dam_id
}

// This needs every cow on record, since her dam may never have calved.
pub fn Cow.dam(self, cows: [Cow]) -> read Cow? { cows.first_where(other => other.id == @dam_id) }

pub fn Cow.granddam_id(self, cows: [Cow]) -> Int? {
  claim result == dams_dam_id(self, cows)
  claim result is none or any dam in cows { dam.id == @dam_id and dam.dam_id == result }
  claim if cows.all_distinct(cow => cow.id) {
    every dam in cows {
      if dam.id == @dam_id { result == dam.dam_id }
    }
  }

  @dam(cows)?.dam_id
}

// A sire is known only by a name that people type.
pub fn sire_key(name: Text?) -> Text? {
  claim result == name.map(typed => names.key(typed))

  name.map(typed => names.key(typed))
}

// A cow and her lactations, oldest first.
pub data History { cow: Cow, lactations: List<Lactation> }
