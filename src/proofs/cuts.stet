// The lemmas behind `suggest`, which mostly say why the table in `fullest_fit` finds the best
// choice.
part of cuts

// What the chosen ones among the first `count` lengths add up to.
spec fn chosen_total(lengths: [Int], is_chosen: [Bool], count: Int) -> Int {
  if count <= 0 or count > min(lengths.size, is_chosen.size) { return 0 }
  chosen_total(lengths, is_chosen, count - 1)
    + if is_chosen[count - 1] { lengths[count - 1] } else { 0 }
}

// What the table has for a total, once it has been through the first `count` lengths.
spec fn entry(lengths: [Int], count: Int, total: Int) -> Int? {
  claim if result is some(needed) { 0 <= needed <= max(count, 0) and needed <= lengths.size }

  if total < 0 { return none }
  if count <= 0 or count > lengths.size {
    return if total == 0 { 0 } else { none }
  }

  if entry(lengths, count - 1, total) is some(needed) { return needed }
  if entry(lengths, count - 1, total - lengths[count - 1]) is none { none } else { count }
}

// Whichever stories are cut, the table has the total of those that are left.
proof fn has_every_choice(stories: [Item], lengths: [Int], slugs: [Slug], count: Int) {
  require 0 <= count <= stories.size and lengths == stories.map(story => story.length())
  claim entry(
    lengths,
    count,
    time_saved(stories[..count]) - time_saved(named(stories[..count], slugs)),
  ) is not none

  if count > 0 { has_every_choice(stories, lengths, slugs, count - 1) }
}

// Taking an entry's last length away leads to an entry that needs fewer, so none is used twice.
proof fn leads_back(lengths: [Int], count: Int, total: Int) {
  require 0 <= count <= lengths.size
  claim if entry(lengths, count, total) is some(needed) {
    if needed == 0 {
      total == 0
    } else {
      entry(lengths, count, total - lengths[needed - 1]) is some(fewer) and fewer < needed
    }
  }

  if count > 0 { leads_back(lengths, count - 1, total) }
}

proof fn choose_one_more(lengths: [Int], is_chosen: [Bool], index: Int, count: Int) {
  require 0 <= count <= lengths.size and is_chosen.size == lengths.size
  require 0 <= index < lengths.size and not is_chosen[index]
  claim chosen_total(lengths, is_chosen.with_item_at(index, true), count)
    == chosen_total(lengths, is_chosen, count) + if index < count { lengths[index] } else { 0 }

  if count > 0 { choose_one_more(lengths, is_chosen, index, count - 1) }
}

proof fn finds_candidates(show: Show, block: Block, first_open: Int) {
  require timing.is_block(show, block) and first_open == max(block.first, show.locked_count())
  claim candidates(show, block)
    == show.items[min(first_open, block.closing)..block.closing].filter(item => item.is_optional())
}
