// Leaves the missing days off the ends of a plan's range, where they'd only waste memory.

import ./readings { Reading, are_consecutive }

// Both have the same days with indices, and `trimmed` starts and ends with one unless it's empty.
pub spec fn is_trimmed_from(trimmed: [Reading], all: [Reading]) -> Bool {
  are_consecutive(trimmed)
    and (trimmed.is_empty()
      or (trimmed[0].indices is not none and trimmed[trimmed.size - 1].indices is not none))
    and (every reading in trimmed { all.has(reading) })
    and every reading in all { reading.indices is none or trimmed.has(reading) }
}

// Leaves off the missing days at each end.
pub fn trim(readings: [Reading]) -> [Reading] {
  proved require are_consecutive(readings)

  claim is_trimmed_from(result, readings)

  first = readings.find_where(reading => reading.indices is not none)
  last = readings.find_last_where(reading => reading.indices is not none)
  if first is some(from) and last is some(to) { readings[from..to + 1] } else { [] }
}

pub spec fn have_the_same_indices(a: [Reading], b: [Reading]) -> Bool {
  every reading: Reading { reading.indices is none or a.has(reading) == b.has(reading) }
}

// Two ranges with the same indices are trimmed to the same days.
pub proof fn trim_alike(a: [Reading], all_a: [Reading], b: [Reading], all_b: [Reading]) {
  require is_trimmed_from(a, all_a), is_trimmed_from(b, all_b), have_the_same_indices(all_a, all_b)

  claim a == b

  prove a.size == b.size
}
