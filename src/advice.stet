// Works down the show, and gathers what to cut from each block or bring back into it.
import ./cuts
import ./fills
import ./items { Item, total_length }
import ./shows { Show }
import ./timing { Block }

// `over` is the block's own, plus whatever the block before it is still over by after its cuts.
pub data Advice { block: Block, over: Int, cuts: List<Item>, fill: List<Item> }

// How far over the block is once this advice has been followed.
pub fn Advice.outcome(self) -> Int {
  claim result == @over - total_length(@cuts) + total_length(@fill)

  @over - @cuts.sum(cut => cut.length()) + @fill.sum(story => story.length())
}

// When the break of the last of these blocks starts, if the first block begins at `start`, all the
// advice is followed and every part runs to its length. It doesn't use `over` or `own_over`.
spec fn break_start(show: Show, start: Int, followed: [Advice]) -> Int {
  advice = followed.last() else return start
  if not timing.is_block(show, advice.block) { return start }
  earlier = followed[..followed.size - 1]
  opening = if earlier.is_empty() { none } else { show.items.get(advice.block.first - 1) }
  max(
    break_start(show, start, earlier)
      + (opening?.length() else 0)
      + total_length(show.items[advice.block.first..advice.block.closing])
      - total_length(advice.cuts)
      + total_length(advice.fill),
    break_time(show, advice.block),
  )
}

spec fn break_time(show: Show, block: Block) -> Int {
  if show.items.get(block.closing)?.kind is some(:fixed(fixed)) { fixed.at } else { 0 }
}

// What's left of the overrun of the block before this one, after its cuts.
spec fn carried_into(overs: [Int], suggested_cuts: [List<Item>], i: Int) -> Int {
  (some(over), some(chosen)) = (overs.get(i - 1), suggested_cuts.get(i - 1)) else return 0
  max(over - total_length(chosen), 0)
}

// Returns the advice for each break that hasn't started.
pub fn suggest(show: Show, now: Moment) -> List<Advice> {
  claim result.map(advice => advice.block) == timing.blocks(show, now)

  // Only what the cuts leave over is carried.
  claim every i, advice in result {
    advice.over
      == advice.block.own_over
        + if i == 0 {
          0
        } else {
          max(result[i - 1].over - total_length(result[i - 1].cuts), 0)
        }
  }

  // The cuts and the fills go by those figures.
  claim every advice in result { advice.cuts == cuts.suggest(show, advice.block, advice.over) }
  claim result.map(advice => advice.fill)
    == fills.suggest(show, result.map(advice => advice.block), result.map(advice => advice.over))

  // If it's all followed, each break is just as late as its advice says, or else on time.
  claim every i, advice in result {
    break_start(show, timing.next_start(show, now), result[..i + 1])
      == break_time(show, advice.block)
        + max(advice.over - total_length(advice.cuts) + total_length(advice.fill), 0)
  }

  blocks = timing.blocks(show, now)
  var overs = List<Int>(), suggested_cuts = List<List<Item>>(), carried = 0
  for index, block in blocks {
    invariant overs.size == index and suggested_cuts.size == index
    invariant carried == carried_into(overs, suggested_cuts, index)
    invariant every i in 0..index {
      overs[i] == blocks[i].own_over + carried_into(overs, suggested_cuts, i)
        and suggested_cuts[i] == cuts.suggest(show, blocks[i], overs[i])
    }

    over = block.own_over + carried
    chosen = cuts.suggest(show, block, over)
    carried = max(over - chosen.sum(cut => cut.length()), 0)
    overs.push(over)
    suggested_cuts.push(chosen)
  }

  suggested_fills = fills.suggest(show, blocks, overs)
  List.filled_by(blocks.size, i => {
    Advice { block: blocks[i], over: overs[i], cuts: suggested_cuts[i], fill: suggested_fills[i] }
  })
}
