// Proposes which optional stories to cut from a block that's over.
part proofs/cuts

import ./items { Item, Slug, total_length }
import ./packing { chosen_total, entry, fullest_fit, has_every_choice }
import ./shows { Show, named }
import ./timing { Block }

// The block's optional stories that a producer could still drop.
spec fn candidates(show: Show, block: Block) -> [Item] {
  if not (block.first <= block.closing <= show.items.size) { return [] }
  show.items[block.first..block.closing].filter(item => can_cut(show, item))
}

spec fn can_cut(show: Show, item: Item) -> Bool {
  item.kind is :story(story) and story.is_optional and show.can_remove(item.slug)
}

// Returns the cuts that save `over` seconds of the block and lose the least time. If no cuts are
// enough, it returns all that there are.
pub fn suggest(show: Show, block: Block, over: Int) -> List<Item> {
  proved require timing.is_block(show, block)
  claim every cut in result { cut.kind is :story(story) and story.is_optional }
  claim every cut in result { show.items[block.first..block.closing].has(cut) }

  // No cut has aired, is on air or is next.
  claim if show.is_live() {
    every cut in result {
      every i in 0..=show.aired.size { show.items.get(i)?.slug != cut.slug }
    }
  }

  claim if over <= 0 { result.is_empty() }

  // A producer can drop each of them, and none is counted twice.
  claim every cut in result { show.can_remove(cut.slug) }
  claim shows.has_unique_slugs(result)

  // They're enough, if any are.
  claim if total_length(candidates(show, block)) >= over {
    total_length(result) >= over
  } else {
    result == candidates(show, block)
  }

  // No other choice that's enough loses less time.
  claim every slugs: List<Slug> {
    if total_length(named(candidates(show, block), slugs)) >= over {
      total_length(result) <= total_length(named(candidates(show, block), slugs))
    }
  }

  first_open = max(block.first, show.locked_count())
  proof finds_candidates(show, block, first_open)
  if over <= 0 or first_open >= block.closing { return [] }

  optional = show.items[first_open..block.closing].filter(item => item.is_optional())
  lengths = optional.map(item => item.length())
  prove lengths.sum() == total_length(optional)
  prove shows.has_unique_slugs(optional)
  prove every slugs: List<Slug> {
    0 <= total_length(named(optional, slugs)) <= total_length(optional)
  }

  if lengths.sum() <= over { return optional }

  is_kept = fullest_fit(lengths, lengths.sum() - over)
  var cuts = List<Item>()
  for index, item in optional {
    invariant total_length(cuts) + chosen_total(lengths, is_kept, index)
      == total_length(optional[..index])
    invariant every cut in cuts { optional[..index].has(cut) }
    invariant shows.has_unique_slugs(cuts)

    if not is_kept[index] { cuts.push(item) }
  }

  prove every slugs: List<Slug> {
    entry(lengths, lengths.size, total_length(optional) - total_length(named(optional, slugs)))
      is not none
  } by {
    has_every_choice(optional, lengths, slugs, lengths.size)
  }

  cuts
}
