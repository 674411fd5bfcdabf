// Finds the spells that cover a moment. It takes less room than a copy of the standings for each
// moment would, which matters when thousands of entrants are tied.

import ./career { Spell }
import ./ledger { Id }

pub data Tenure { id: Id, spell: Spell }

// The tenures are in order of their start. The `skips[i]` that come just before the one at i don't
// outlast it, so a search that's going backward, and finds that one over, can skip them too.
pub type SpellIndex { pub readonly tenures: List<Tenure> = [], skips: List<Size> = [] }
  claim @skips.size == @tenures.size
  claim every later in 0..@tenures.size {
    every earlier in 0..later { @tenures[earlier].spell.since <= @tenures[later].spell.since }
  }

  claim every i in 0..@skips.size { can_skip(@tenures, i - @skips[i], i) }

spec fn can_skip(tenures: [Tenure], start: Int, end: Int) -> Bool {
  0 <= start <= end < tenures.size
    and every i in start..end { not outlasts(tenures[i].spell, tenures[end].spell) }
}

fn outlasts(a: Spell, b: Spell) -> Bool { not b.is_final and (a.is_final or a.until > b.until) }

// Tenures that start together stay in the order that they're given.
pub fn SpellIndex.of(take unsorted: List<Tenure>) -> SpellIndex {
  claim is_permutation(result.tenures, old unsorted)

  var tenures = unsorted, skips = List<Size>()
  tenures.sort_by_int(tenure => tenure.spell.since.micros())
  for i, tenure in tenures {
    invariant skips.size == i and every done in 0..i { can_skip(tenures, done - skips[done], done) }

    var start = i
    while start > 0 and not outlasts(tenures[start - 1].spell, tenure.spell) {
      decreases start

      start -= 1 + skips[start - 1]
    }

    skips.push(i - start)
  }

  SpellIndex { tenures, skips }
}

// Returns the tenures that cover a moment, latest first.
pub fn SpellIndex.covering(self, at: Moment) -> List<Tenure> {
  claim result == @tenures.filter(tenure => tenure.spell.covers(at)).reversed()

  var found = List<Tenure>(), left = @tenures.partition_point(tenure => tenure.spell.since <= at)
  while left > 0 {
    invariant found == @tenures[left..].filter(tenure => tenure.spell.covers(at)).reversed()
    decreases left

    tenure = @tenures[left - 1]
    if tenure.spell.covers(at) {
      found.push(tenure)
      left -= 1
    } else {
      left -= 1 + @skips[left - 1]
    }
  }

  found
}
