// Guesses which alternative an open text will keep alive the longest, so that buffered.stet can try
// each character on that one alone. A bad guess only costs time.

import ./level { Level }
import ./literals { Literals, Rank }
import ./node { NodeId }
import ./prepared { Prepared }

// The best is the one with the most room for any characters. If none has any, it's the literal
// that's nearest halfway in alphabetical order. If a text parts from that, those that are left are
// all on one side of it. So however they were listed, they span at most half as many ranks.
pub fn likely_survivor(level: Level, prepared: Prepared) -> NodeId {
  proved require level.is_within(prepared.tables) and not level.alternatives.is_empty()
  claim level.alternatives.ids.has(result)
  claim never panics

  // There may be thousands of literals, so one pass finds both the room and the ranks.
  ids = level.alternatives.ids
  var roomiest = ids[0], most_room = 0, ranks = RankSpan {}
  for id in ids {
    if prepared.literals.rank(id) is some(rank) {
      ranks.include(rank)
    } else {
      room = prepared.tables.node(id).free_chars(level.progress)
      if room > most_room { (roomiest, most_room) = (id, room) }
    }
  }

  if most_room > 0 { roomiest } else { nearest_to(ranks.halfway(), ids, prepared.literals) }
}

// The lowest and the highest of some ranks. It starts with none.
type RankSpan { lowest: Rank = 1 << 56, highest: Rank = 0 }

fn RankSpan.include(edit self, rank: Rank) {
  @lowest = min(@lowest, rank)
  @highest = max(@highest, rank)
}

fn RankSpan.halfway(self) -> Rank { (@lowest + @highest) / 2 }

// Returns the literal that's nearest to a rank, or the first of the nodes if none is a literal.
fn nearest_to(wanted: Rank, ids: [NodeId], literals: Literals) -> NodeId {
  claim ids.has(result)

  ids.min_by(id => if literals.rank(id) is some(rank) {
    (rank - wanted).abs()
  } else {
    Int.max_value()
  }) else panic("an open value always has an alternative")
}
