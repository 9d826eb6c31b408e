// A set of ids that's made at once and then only shrinks, as a sorted list. Use a Set for one that
// grows, since adding an id here would move all of the later ones.

pub type IdSet { pub readonly ids: List<Size> }
  claim every i in 0..@ids.size {
    every j in i + 1..@ids.size { @ids[i] < @ids[j] }
  }

pub spec fn IdSet.is_below(self, limit: Int) -> Bool {
  every id in @ids { id < limit }
}

pub spec fn IdSet.items_held(self) -> Int {
  IdSet { ids } = self
  ids.size
}

pub proof fn size_is_limited(set: IdSet, limit: Size) {
  require set.is_below(limit)
  claim set.items_held() <= limit

  pigeonhole_in_range(set.ids, id => id, 0, limit)
}

// Freeing room costs a new allocation, which isn't worth it for a few words. What's left over is
// the same for any schema.
const most_spare_ids = 16

pub inline fn IdSet.of(take ids: List<Size>) -> IdSet {
  claim every id: Size { result.ids.has(id) == ids.has(id) }

  given = ids.size
  if not ids.is_sorted() { ids.sort() }
  ids.dedup()

  // A set may be kept for as long as an upload is paused, so it mustn't keep room for many repeats.
  if given - ids.size > most_spare_ids { ids.shrink_to_fit() }

  IdSet { ids }
}

pub fn IdSet.is_empty(self) -> Bool { @ids.is_empty() }

pub fn IdSet.has(self, id: Size) -> Bool {
  claim result == @ids.has(id)

  @ids.get(@ids.partition_point(other => other < id)) == id
}

pub inline fn IdSet.retain(edit self, keep: fn(Size) -> Bool) { @ids.retain(id => keep(id)) }

// Dropping repeats makes two new lists, however small `count` is. Waiting for this many spreads
// that cost, which a small schema would otherwise pay for every few ids.
const fewest_repeats_to_drop = 64

// Keeps a list of ids, which are all below `count`, from growing much longer than that. It waits
// until most are repeats, so that dropping them costs less than adding them did.
pub inline fn limit_repeats(edit ids: List<Size>, count: Size) {
  proved require every id in ids { id < count }
  claim every id: Size { ids.has(id) == (old ids).has(id) }

  if ids.size > 2 * count + fewest_repeats_to_drop { drop_repeats(edit ids, count) }
}

fn drop_repeats(edit ids: List<Size>, count: Size) {
  proved require every id in ids { id < count }
  claim every id: Size { ids.has(id) == (old ids).has(id) }

  var is_listed = List.filled(count, false)
  for at, id in ids {
    invariant every other in 0..count { is_listed[other] == ids[..at].has(other) }

    is_listed[id] = true
  }

  // This is a new list, since `clear` would keep the repeats' room.
  ids = []
  for id in 0..count {
    if is_listed[id] { ids.push(id) }
  }
}
