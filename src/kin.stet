// The cows who are left out of a score's herdmates. The rules go by the list of their ids, and the
// set makes it quick to look up each herdmate.
pub type Kin { pub readonly ids: List<Int>, id_set: Set<Int> }
  claim every id: Int { @id_set.has(id) == @ids.has(id) }

pub fn Kin.new(ids: [Int]) -> Kin {
  claim result.ids == ids

  Kin { ids, id_set: Set.of(ids) }
}

// This is asked of every herdmate for every score.
pub inline fn Kin.has(self, cow_id: Int) -> Bool {
  claim result == @ids.has(cow_id)

  @id_set.has(cow_id)
}
