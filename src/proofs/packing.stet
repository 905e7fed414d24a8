// The lemmas about the table of totals.
part of packing

// Whichever stories are named, the table has their total, and the total of the others.
pub proof fn has_every_choice(stories: [Item], lengths: [Int], slugs: [Slug], count: Int) {
  require 0 <= count <= stories.size and lengths == stories.map(story => story.length())

  spec chosen = total_length(named(stories[..count], slugs))
  claim entry(lengths, count, chosen) is not none
  claim entry(lengths, count, total_length(stories[..count]) - chosen) is not none

  if count > 0 { has_every_choice(stories, lengths, slugs, count - 1) }
}

// Taking an entry's last length away leads to an entry that needs fewer, so none is used twice.
proof fn leads_back(lengths: [Int], count: Int, total: Int) {
  require 0 <= count <= lengths.size
  claim if entry(lengths, count, total) is some(needed) {
    if needed == 0 {
      total == 0
    } else {
      entry(lengths, count, total - lengths[needed - 1]) is some(fewer) and fewer < needed
    }
  }

  if count > 0 { leads_back(lengths, count - 1, total) }
}

proof fn choose_one_more(lengths: [Int], is_chosen: [Bool], index: Int, count: Int) {
  require 0 <= count <= lengths.size and is_chosen.size == lengths.size
  require 0 <= index < lengths.size and not is_chosen[index]
  claim chosen_total(lengths, is_chosen.with_item_at(index, true), count)
    == chosen_total(lengths, is_chosen, count) + if index < count { lengths[index] } else { 0 }

  if count > 0 { choose_one_more(lengths, is_chosen, index, count - 1) }
}
