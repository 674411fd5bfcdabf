// Finds the spells that cover a moment. It takes less room than a copy of the standings for each
// moment would, which matters when thousands of entrants are tied.

import ./career { Spell }
import ./ids { Id }

pub data Tenure { id: Id, spell: Spell }

// The tenures are in order of their start. As in a Fenwick tree, each is the last of a block whose
// size is a power of two, and `over_by` says when all of that block are over. So a search that's
// going backward can skip a whole block at a time.
pub type SpellIndex { pub readonly tenures: List<Tenure> = [], over_by: List<Int> = [] }
  claim @over_by.size == @tenures.size
  claim every later in 0..@tenures.size {
    every earlier in 0..later { @tenures[earlier].spell.since <= @tenures[later].spell.since }
  }

  claim every i, time in @over_by { are_over(@tenures, block_start(i + 1), i + 1, time) }

spec fn are_over(tenures: [Tenure], start: Int, end: Int, time: Int) -> Bool {
  0 <= start <= end <= tenures.size and every i in start..end { over_at(tenures[i].spell) <= time }
}

// When a spell is over, in microseconds. A final spell outlasts every Moment.
fn over_at(spell: Spell) -> Int {
  if spell.is_final { Int.max_value() } else { spell.until.micros() }
}

// Where the block that ends just before this position starts.
fn block_start(end: Size) -> Size {
  require end > 0

  claim result < end

  end & (end - 1)
}

// Tenures that start together stay in the order that they're given.
pub fn SpellIndex.of(take unsorted: List<Tenure>) -> SpellIndex {
  claim is_permutation(result.tenures, old unsorted)

  var tenures = unsorted, over_by = List<Int>()
  tenures.sort_by_int(tenure => tenure.spell.since.micros())
  for i, tenure in tenures {
    invariant over_by.size == i
      and every done, time in over_by { are_over(tenures, block_start(done + 1), done + 1, time) }

    var start = i, latest = over_at(tenure.spell)
    while start > block_start(i + 1) {
      invariant start <= i and are_over(tenures, start, i + 1, latest)
      decreases start

      latest = max(latest, over_by[start - 1])
      start = block_start(start)
    }

    over_by.push(latest)
  }

  SpellIndex { tenures, over_by }
}

// Returns the tenures that cover a moment, latest first.
pub fn SpellIndex.covering(self, at: Moment) -> List<Tenure> {
  claim result == @tenures.filter(tenure => tenure.spell.covers(at)).reversed()

  var found = List<Tenure>(), left = @tenures.partition_point(tenure => tenure.spell.since <= at)
  while left > 0 {
    invariant found == @tenures[left..].filter(tenure => tenure.spell.covers(at)).reversed()
    decreases left

    if @over_by[left - 1] <= at.micros() {
      left = block_start(left)
    } else {
      left -= 1
      if @tenures[left].spell.covers(at) { found.push(@tenures[left]) }
    }
  }

  found
}
