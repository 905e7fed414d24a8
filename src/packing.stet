// Finds the stories that best fit a stretch of time, from a table of the totals that they can make.
part proofs/packing

import ./items { Item, Slug, total_length }
import ./shows { named }

// Chooses the lengths that come closest to filling `room` without exceeding it. Of equal choices it
// takes the one without the last length that only one of them has, since stronger stories come
// first.
pub fn fullest_fit(lengths: [Int], room: Int) -> List<Bool> {
  proved require room >= 0 and every length in lengths { length >= 0 }
  claim result.size == lengths.size

  // The choice fits, and the table has no larger total that does.
  claim chosen_total(lengths, result, lengths.size) <= room
  claim every total in chosen_total(lengths, result, lengths.size) + 1..=room {
    entry(lengths, lengths.size, total) is none
  }

  // For each total, how many lengths from the top it takes before some of them add up to it.
  var needed = List<Int?>.filled(room + 1, none)
  needed[0] = 0
  for index, length in lengths {
    // The table is complete for the lengths before this one.
    invariant every sum in 0..=room { needed[sum] == entry(lengths, index, sum) }

    for total in reverse length..room + 1 {
      // Going downward, the smaller totals don't have this length yet, so it can't count twice.
      invariant every sum in 0..=room {
        needed[sum] == entry(lengths, if sum < total { index } else { index + 1 }, sum)
      }

      if needed[total] is none and needed[total - length] is not none { needed[total] = index + 1 }
    }
  }

  var is_chosen = List.filled(lengths.size, false)
  var left = needed.find_last_where(count => count is not none) else panic("0 can always be made")
  spec fullest = left
  while needed[left] is some(count) and count > 0 {
    invariant needed[left] is some(most)
      and most <= lengths.size
      and every i in 0..most { not is_chosen[i] }
    invariant chosen_total(lengths, is_chosen, lengths.size) + left == fullest

    proof leads_back(lengths, lengths.size, left)
    proof choose_one_more(lengths, is_chosen, count - 1, lengths.size)
    is_chosen[count - 1] = true
    left -= lengths[count - 1]
  }

  is_chosen
}

// What the chosen ones among the first `count` lengths add up to.
pub spec fn chosen_total(lengths: [Int], is_chosen: [Bool], count: Int) -> Int {
  if count <= 0 or count > min(lengths.size, is_chosen.size) { return 0 }
  chosen_total(lengths, is_chosen, count - 1)
    + if is_chosen[count - 1] { lengths[count - 1] } else { 0 }
}

// What the table has for a total, once it has been through the first `count` lengths.
pub spec fn entry(lengths: [Int], count: Int, total: Int) -> Int? {
  claim if result is some(needed) { 0 <= needed <= max(count, 0) and needed <= lengths.size }

  if total < 0 { return none }
  if count <= 0 or count > lengths.size {
    return if total == 0 { 0 } else { none }
  }

  if entry(lengths, count - 1, total) is some(needed) { return needed }
  if entry(lengths, count - 1, total - lengths[count - 1]) is none { none } else { count }
}
