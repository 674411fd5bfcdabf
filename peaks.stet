// Finds the highest value that a series has had since any moment, by a binary search.

pub data Reading { at: Moment, value: Int }

// Keeps only the readings that no later one has beaten, since no other can be the answer.
pub type Peaks {
  unbeaten: List<Reading> = [],
  pub readonly readings: ProofOnly<List<Reading>> = proof_only([]),
}
  claim every later in 0..@unbeaten.size {
    every earlier in 0..later {
      @unbeaten[earlier].at < @unbeaten[later].at
        and @unbeaten[earlier].value >= @unbeaten[later].value
    }
  }

  claim every peak in @unbeaten { @readings.has(peak) }
  claim every reading in @readings {
    @unbeaten.any(peak => peak == reading or (peak.at > reading.at and peak.value > reading.value))
  }

pub fn Peaks.new() -> Peaks {
  claim result.readings.size == 0

  Peaks {}
}

internal fn Peaks.add(edit self, reading: Reading) {
  proved require every earlier in @readings { earlier.at < reading.at }

  claim @readings == old @readings + [reading]

  @unbeaten.truncate(@unbeaten.partition_point(peak => peak.value >= reading.value))
  @unbeaten.push(reading)
  @readings = proof_only(@readings + [reading])
}

// The highest reading at or after a moment, and the earliest of those that tie.
pub fn Peaks.highest_since(self, since: Moment) -> Reading? {
  claim (result is none) == @readings.all(reading => reading.at < since)
  claim if result is some(peak) { @readings.has(peak) and peak.at >= since }
  claim if result is some(peak) {
    every reading in @readings {
      if reading.at >= since {
        reading.value < peak.value or (reading.value == peak.value and reading.at >= peak.at)
      }
    }
  }

  @unbeaten.get(@unbeaten.partition_point(peak => peak.at < since))
}
