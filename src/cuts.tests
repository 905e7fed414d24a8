import ./samples { DrawnShow, Short, air_at, at_second, evening, show_of }
import ./times

fn first_cuts(show: Show, second: Int = 0) -> List<Item> {
  block = timing.blocks(show, at_second(second))[0]
  suggest(show, block, block.own_over)
}

fn slugs(cuts: [Item]) -> Text { cuts.map(cut => "{cut.slug}").join(" ") }

test "two short stories are cut if that loses less than one long one" {
  show = show_of("story a 0:50 optional\nstory b 0:10 optional\nstory c 0:20 optional\nend at 0:55")
  expect slugs(first_cuts(show)) == "b c"
}

test "of two equal stories, the later is cut" {
  expect slugs(first_cuts(show_of("story a 0:30 optional\nstory b 0:30 optional\nend at 0:40")))
    == "b"
}

test "cutting a story saves its introduction too" {
  stories = "story a 0:20 intro 0:10 optional\nstory b 0:25 optional\nstory c 0:40 optional\n"
  expect slugs(first_cuts(show_of("{stories}end at 1:05"))) == "a"
  expect slugs(first_cuts(show_of("{stories}end at 1:15"))) == "b"
}

test "a story is no longer suggested once it's next" {
  var show = show_of(evening)
  air_at(edit show, [0, 30, 40])
  expect slugs(first_cuts(show, 40)) == "panda"
  air_at(edit show, [120])
  expect first_cuts(show, 120).is_empty()
}

type EndTime = Int where 1 <= it <= 150  // A plan can't say 0:00.
data Drawn { length: Short, is_optional: Bool }
type Few = List<Drawn> where it.size <= 8

test "no other choice of cuts fits and loses less" (stories: Few, end: EndTime) {
  var text = "", savings: List<Int> = [0]
  for index, story in stories {
    text.add(
      "story s{index} {times.format(story.length)} {if story.is_optional { "optional" } else { "" }}\n"
    )
    if story.is_optional { savings += savings.map(saved => saved + story.length) }
  }

  over = stories.sum(story => Int(story.length)) - end
  best = savings.filter(saved => saved >= over).min() else savings.max()
  expect first_cuts(show_of("{text}end at {times.format(end)}")).sum(cut => cut.length()) == best
}

// A choice of cuts, and how far over its block is once they've really been dropped.
data Trial { slugs: List<Slug>, over: Int }

// Tries each way to cut the stories before a break. Those that cut later stories come later.
fn trials(show: Show, block_number: Int, now: Moment) -> List<Trial> {
  var choices: List<List<Slug>> = [[]], breaks_passed = 0
  for item in show.items[show.aired.size..] {
    match item.kind {
      :fixed(_) => breaks_passed += 1
      :story(story) => if story.is_optional and breaks_passed == block_number {
        choices += choices.map(choice => choice + [item.slug])
      }
    }
  }

  choices.filter_map(choice => {
    var shortened = copy show
    shortened.change(:drop(choice)) catch _ { return none }
    Trial { slugs: choice, over: timing.blocks(shortened, now)[block_number].own_over }
  })
}

test "in each block of a show that's on air, no drop does better than the suggested one" (
  drawn: DrawnShow,
  is_standing_by: Bool,
) {
  var (show, second) = drawn.build()
  show.set_standby(is_standing_by and show.aired.is_empty())
  for number, block in timing.blocks(show, at_second(second)) {
    tried = trials(show, number, at_second(second))
    best = tried.filter(trial => trial.over <= 0).reversed().max_by(trial => trial.over)
      else tried.last()
    expect suggest(show, block, block.own_over).map(cut => cut.slug) == best?.slugs
  }
}
