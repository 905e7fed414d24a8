// The lemma behind `suggest`.
part of cuts

proof fn finds_candidates(show: Show, block: Block, first_open: Int) {
  require timing.is_block(show, block) and first_open == max(block.first, show.locked_count())
  claim candidates(show, block)
    == show.items[min(first_open, block.closing)..block.closing].filter(item => item.is_optional())
}
