// How the gaps that some moths expect are spread.
import ./search { Gap }

pub const bar_count = 15

// That's a fifth of a second, so the last bar ends at the longest gap.
const ticks_per_bar = 6

// `bars` counts the gaps in each bar, from the shortest. There's no median if there are no gaps.
pub data Chart { bars: List<Int>, median: Gap? }

pub fn of(gaps: [Gap]) -> Chart {
  claim result.bars.size == 15 and result.bars.sum() == gaps.size

  // A gap on a boundary goes in the lower bar.
  claim every k, bar in result.bars { bar == gaps.count(gap => k * 6 < gap <= k * 6 + 6) }

  // Fewer than half of the gaps are under the median, and at least half are at it or under it.
  claim (result.median is none) == gaps.is_empty()
  claim if result.median is some(median) {
    gaps.count(gap => gap < median) * 2 < gaps.size <= gaps.count(gap => gap <= median) * 2
  }

  var bars = List.filled(bar_count, 0)
  for gap in gaps { bars[(gap - 1) / ticks_per_bar] += 1 }
  median = if gaps.is_empty() { none } else { gaps.sorted()[(gaps.size - 1) / 2] }
  Chart { bars, median }
}

expect of([30, 7, 90, 6, 12])
  == Chart { bars: [1, 2, 0, 0, 1, 0, 0, 0, 0, 0, 0, 0, 0, 0, 1], median: 12 }

expect of([30, 7, 6, 12]).median == 7
expect of([]) == Chart { bars: List.filled(15, 0), median: none }
