// The lemmas behind `suggest`.
part of cuts

// Whichever stories are cut, the table has the total of those that are left.
proof fn has_every_choice(stories: [Item], lengths: [Int], slugs: [Slug], count: Int) {
  require 0 <= count <= stories.size and lengths == stories.map(story => story.length())
  claim entry(
    lengths,
    count,
    time_saved(stories[..count]) - time_saved(named(stories[..count], slugs)),
  ) is not none

  if count > 0 { has_every_choice(stories, lengths, slugs, count - 1) }
}

proof fn finds_candidates(show: Show, block: Block, first_open: Int) {
  require timing.is_block(show, block) and first_open == max(block.first, show.locked_count())
  claim candidates(show, block)
    == show.items[min(first_open, block.closing)..block.closing].filter(item => item.is_optional())
}
