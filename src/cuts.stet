// Proposes which optional stories to cut from a block that's over.
import ./items { Item }
import ./shows { Show }
import ./timing { Block }

// Returns the cuts that make the block fit and lose the least time. If no cuts are enough, it
// returns all that there are.
pub fn suggest(show: Show, block: Block) -> List<Item> {
  claim every cut in result { cut.kind is :story(story) and story.is_optional }
  claim every cut in result { show.items[block.first..block.closing].has(cut) }

  // No cut has aired, is on air or is next.
  claim if not show.aired.is_empty() {
    every cut in result {
      every i in 0..=show.aired.size { show.items.get(i)?.slug != cut.slug }
    }
  }

  claim if block.over <= 0 { result.is_empty() }

  first_open = max(block.first, show.locked_count())
  if block.over <= 0 or first_open >= block.closing { return [] }

  optional = show.items[first_open..block.closing].filter(item => item.is_optional())
  lengths = optional.map(item => item.length())
  if lengths.sum() <= block.over { return optional }

  is_kept = fullest_fit(lengths, lengths.sum() - block.over)
  var cuts = List<Item>()
  for index, item in optional {
    if not is_kept[index] { cuts.push(item) }
  }

  cuts
}

// Chooses the lengths that come closest to filling `room` without exceeding it. Of equal choices it
// takes the one that ends soonest, since a running order puts its stronger stories first.
fn fullest_fit(lengths: [Int], room: Int) -> List<Bool> {
  // For each total, how many lengths from the top it takes before some of them add up to it.
  var needed = List<Int?>.filled(room + 1, none)
  needed[0] = 0
  for index, length in lengths {
    for total in reverse length..room + 1 {
      if needed[total] is none and needed[total - length] is not none { needed[total] = index + 1 }
    }
  }

  var is_kept = List.filled(lengths.size, false)
  var left = needed.find_last_where(count => count is not none) else panic("0 can always be made")
  while needed[left] is some(count) and count > 0 {
    is_kept[count - 1] = true
    left -= lengths[count - 1]
  }

  is_kept
}
