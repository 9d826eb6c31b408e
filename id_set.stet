// A set of ids, as a sorted list. Most have just a few, so this is cheaper than hashing.

pub type IdSet { pub readonly ids: List<Size> = [] }
  claim every i in 0..@ids.size {
    every j in i + 1..@ids.size { @ids[i] < @ids[j] }
  }

pub spec fn IdSet.is_below(self, limit: Int) -> Bool {
  every id in @ids { id < limit }
}

pub spec fn IdSet.ids_held(self) -> Int {
  IdSet { ids } = self
  ids.size
}

pub proof fn size_is_limited(set: IdSet, limit: Size) {
  require set.is_below(limit)
  claim set.ids_held() <= limit

  pigeonhole_in_range(set.ids, id => id, 0, limit)
}

pub fn IdSet.new() -> IdSet { IdSet {} }

// Sorting them once is quicker than adding each, which may move all of the others.
pub fn IdSet.of(take ids: List<Size>) -> IdSet {
  claim every id: Size { result.ids.has(id) == ids.has(id) }

  if not ids.is_sorted() { ids.sort() }
  ids.dedup()
  IdSet { ids }
}

pub fn IdSet.is_empty(self) -> Bool { @ids.is_empty() }

pub fn IdSet.has(self, id: Size) -> Bool {
  claim result == @ids.has(id)

  @ids.get(@place_of(id)) == id
}

// Returns false if the id was already there.
pub fn IdSet.add(edit self, id: Size) -> Bool {
  claim result == not (old @ids).has(id)
  claim every other: Size { @ids.has(other) == (other == id or (old @ids).has(other)) }

  at = @place_of(id)
  if @ids.get(at) == id { return false }
  @ids.insert(at, id)
  true
}

pub inline fn IdSet.retain(edit self, keep: fn(Size) -> Bool) { @ids.retain(id => keep(id)) }

fn IdSet.place_of(self, id: Size) -> Size { @ids.partition_point(other => other < id) }
