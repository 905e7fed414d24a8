// Proposes which floated stories to bring back into the blocks that are under.
import ./items { Item, Slug }
import ./packing { fullest_fit }
import ./shows { Show }
import ./timing { Block }

// Returns the fill for each of these blocks, which may be empty. Earlier blocks choose first.
pub fn suggest(show: Show, blocks: [Block]) -> List<List<Item>> {
  var spares = show.floated.filter(story => story.is_optional()), fills = List<List<Item>>()
  for block in blocks {
    // The place before the break is the last in its block to be locked.
    if block.over >= 0 or block.closing < show.locked_count() {
      fills.push([])
      continue
    }

    fill = fullest_fill(spares, -block.over)
    spares.retain(story => not fill.has(story))
    fills.push(fill)
  }

  fills
}

// Returns the stories that fill the most of `room`, in the order that they came in.
fn fullest_fill(spares: [Item], room: Int) -> List<Item> {
  proved require room >= 0

  lengths = spares.map(story => story.length())
  if lengths.sum() <= room { return spares }

  is_chosen = fullest_fit(lengths, room)
  var fill = List<Item>()
  for index, story in spares {
    if is_chosen[index] { fill.push(story) }
  }

  fill
}
