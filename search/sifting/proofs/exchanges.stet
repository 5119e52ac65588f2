// Counts the edges that are kept, when some are exchanged for others.

import ../kept { kept_count }

// If no more than these are lost, and all of those are won, the count goes up by the difference.
pub proof fn exchange_gains(before: [Bool], after: [Bool], is_lost: [Bool], won: [Size]) {
  require after.size == before.size, is_lost.size == before.size, won.all_distinct(index => index)
  require every index in won { index < before.size and after[index] and not before[index] }
  require every index in 0..before.size { after[index] or is_lost[index] or not before[index] }
  decreases (won.size, before.size)
  claim kept_count(after) >= kept_count(before) - kept_count(is_lost) + won.size

  if won.last() is some(last) {
    exchange_gains(before, after.with_item_at(last, false), is_lost, won[..won.size - 1])
  } else if before.size > 0 {
    rest = before.size - 1
    exchange_gains(before[..rest], after[..rest], is_lost[..rest], won)
  }
}

// Returns the positions, among the first few, of the edges that are kept only afterward.
pub spec fn won_among(before: [Bool], after: [Bool], count: Int) -> [Size] {
  require 0 <= count <= before.size <= Size.max_items(), after.size == before.size
  decreases count
  claim result.size <= count and result.all_distinct(index => index)
  claim every index in result { index < count and after[index] and not before[index] }

  if count == 0 { return [] }
  earlier = won_among(before, after, count - 1)
  if after[count - 1] and not before[count - 1] { earlier + [Size(count - 1)] } else { earlier }
}

// If at least these are lost, the count goes up by no more than the difference.
pub proof fn exchange_costs(before: [Bool], after: [Bool], is_lost: [Bool], count: Int) {
  require 0 <= count <= before.size <= Size.max_items()
  require after.size == before.size, is_lost.size == before.size
  require every index in 0..before.size {
    not is_lost[index] or (before[index] and not after[index])
  }

  decreases count
  claim kept_count(after[..count])
    <= kept_count(before[..count])
      - kept_count(is_lost[..count])
      + won_among(before, after, count).size

  if count > 0 { exchange_costs(before, after, is_lost, count - 1) }
}
