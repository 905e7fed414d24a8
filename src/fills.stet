// Proposes which floated stories to bring back into the blocks that are under.
part proofs/fills

import ./items { Item, Slug, total_length }
import ./packing { chosen_total, entry, fullest_fit, has_every_choice }
import ./shows { Show, has_slug, has_unique_slugs, named }
import ./timing { Block }

// The optional floated stories that none of these earlier fills has.
spec fn candidates(show: Show, earlier: [List<Item>]) -> [Item] {
  show.floated.filter(story => is_free(story, earlier))
}

spec fn is_free(story: Item, earlier: [List<Item>]) -> Bool {
  story.kind is :story(details)
    and details.is_optional
    and every fill in earlier { not fill.has(story) }
}

// Whether the block is under, and a producer could put a story just before its break.
spec fn has_room(show: Show, block: Block, over: Int) -> Bool {
  over < 0
    and show.items.get(block.closing) is some(closing)
    and show.can_fill(:before(closing.slug))
}

// Whether these are some of the spares, and fit, and no other choice that fits fills more.
spec fn is_fullest(fill: [Item], spares: [Item], room: Int) -> Bool {
  has_unique_slugs(fill)
    and (every story in fill { spares.has(story) })
    and total_length(fill) <= room
    and every slugs: List<Slug> {
      if total_length(named(spares, slugs)) <= room {
        total_length(named(spares, slugs)) <= total_length(fill)
      }
    }
}

// Returns the fill for each of these blocks, given how far over each is. A fill may be empty, and
// earlier blocks choose first.
pub fn suggest(show: Show, blocks: [Block], overs: [Int]) -> List<List<Item>> {
  proved require overs.size == blocks.size
  proved require every block in blocks { timing.is_block(show, block) }
  claim result.size == blocks.size
  claim every i, block in blocks {
    if has_room(show, block, overs[i]) {
      is_fullest(result[i], candidates(show, result[..i]), -overs[i])
    } else {
      result[i].is_empty()
    }
  }

  // Each story is floated and optional, and is only suggested once, so they can all come back.
  claim every fill in result {
    every story in fill {
      show.floated.has(story) and story.kind is :story(details) and details.is_optional
    }
  }

  claim every j in 0..result.size {
    every i in 0..j {
      every story in result[i] { not has_slug(result[j], story.slug) }
    }
  }

  // No fill puts its block over.
  claim every i, over in overs { result[i].is_empty() or over + total_length(result[i]) <= 0 }

  var spares = show.floated.filter(story => story.is_optional()), fills = List<List<Item>>()
  for index, block in blocks {
    invariant fills.size == index and spares == candidates(show, fills)

    // The place before the break is the last in its block to be locked.
    if overs[index] >= 0 or block.closing < show.locked_count() {
      fills.push([])
      continue
    }

    fill = fullest_fill(spares, -overs[index])
    proof leaves_the_rest(show.floated, fills, fill)
    spares.retain(story => not fill.has(story))
    fills.push(fill)
  }

  fills
}

// Returns the stories that fill the most of `room`, in the order that they came in.
fn fullest_fill(spares: [Item], room: Int) -> List<Item> {
  proved require room >= 0 and has_unique_slugs(spares)
  claim is_fullest(result, spares, room)

  lengths = spares.map(story => story.length())
  if lengths.sum() <= room { return spares }

  is_chosen = fullest_fit(lengths, room)
  var fill = List<Item>()
  for index, story in spares {
    invariant total_length(fill) == chosen_total(lengths, is_chosen, index)

    if is_chosen[index] { fill.push(story) }
  }

  prove every slugs: List<Slug> {
    entry(lengths, lengths.size, total_length(named(spares, slugs))) is not none
  } by {
    has_every_choice(spares, lengths, slugs, lengths.size)
  }

  fill
}
