// Finds the spells at one rank, without a pass over those at the others.

import ./ranks { Rank }
import ./spell_index { Tenure }

// For each rank, the positions of its tenures in a list that's kept elsewhere.
pub type RankIndex { positions: Map<Rank, List<Size>> = Map() }

pub spec fn RankIndex.is_for(self, tenures: [Tenure]) -> Bool {
  every rank: Rank {
    spec positions = @positions.get(rank) else []
    (every at in positions { at < tenures.size })
      and positions.map(at => tenures[at]) == tenures.filter(tenure => tenure.spell.rank == rank)
  }
}

pub fn RankIndex.of(tenures: [Tenure]) -> RankIndex {
  claim result.is_for(tenures)

  var index = RankIndex {}
  for at, tenure in tenures {
    invariant index.is_for(tenures[..at])

    index.positions.get_or_insert(tenure.spell.rank, []).push(at)
  }

  index
}

internal fn RankIndex.find(self, rank: Rank, tenures: [Tenure]) -> List<Tenure> {
  proved require @is_for(tenures)

  claim result == tenures.filter(tenure => tenure.spell.rank == rank)

  positions = @positions.get(rank) else return []
  positions.map(at => tenures[at])
}
