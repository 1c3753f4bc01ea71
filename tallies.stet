// The vehicles that were counted in one interval.

import json { Json }
import maps

pub data Bin { lane: Int, class: Text }

// A bin with no vehicles has no entry in `counts`. The fields have no defaults, since JSON that
// left them out would then be read as an empty road.
pub type Tally { pub readonly counts: Map<Bin, Int>, pub readonly total: Int }
  claim @total == maps.sum(@counts, count => count)
  claim every _, count in @counts { count > 0 }

pub Tally is Json

internal fn Tally.new() -> Tally { Tally { counts: Map(), total: 0 } }

pub fn Tally.count(self, bin: Bin) -> Int { @counts.get(bin) else 0 }

internal fn Tally.add(edit self, take bin: Bin) {
  claim @total == old @total + 1
  claim every other: Bin {
    @count(other) == (old self).count(other) + if other == old bin { 1 } else { 0 }
  }

  @counts.get_or_insert(bin, 0) += 1
  @total += 1
}
