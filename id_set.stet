// A set of ids that's made at once and then only shrinks, as a sorted list. Use a Set for one that
// grows, since adding an id here would move all of the later ones.

pub type IdSet { pub readonly ids: List<Size> }
  claim every i in 0..@ids.size {
    every j in i + 1..@ids.size { @ids[i] < @ids[j] }
  }

pub spec fn IdSet.is_below(self, limit: Int) -> Bool {
  every id in @ids { id < limit }
}

pub spec fn IdSet.ids_held(self) -> Int {
  IdSet { ids } = self
  ids.size
}

pub proof fn size_is_limited(set: IdSet, limit: Size) {
  require set.is_below(limit)
  claim set.ids_held() <= limit

  pigeonhole_in_range(set.ids, id => id, 0, limit)
}

pub fn IdSet.of(take ids: List<Size>) -> IdSet {
  claim every id: Size { result.ids.has(id) == ids.has(id) }

  if not ids.is_sorted() { ids.sort() }
  ids.dedup()
  IdSet { ids }
}

pub fn IdSet.is_empty(self) -> Bool { @ids.is_empty() }

pub fn IdSet.has(self, id: Size) -> Bool {
  claim result == @ids.has(id)

  @ids.get(@ids.partition_point(other => other < id)) == id
}

pub inline fn IdSet.retain(edit self, keep: fn(Size) -> Bool) { @ids.retain(id => keep(id)) }
