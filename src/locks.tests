import clock { FakeRandom }
import system { Disks, FakeDisk }
import unix { FakeProcess, ProcessControl }
import ./items { Lengths, Story }
import ./probes { held_items }
import ./samples { air_at, evening, show_of, with_spares }

with Fs, Disk, Disks, FileInfo, FileControl = FakeDisk.new(), Random = FakeRandom.new()
with ProcessControl = FakeProcess.new()

fn here() -> io.Folder {
  io.make_folders(sharing.drafts_name)
  io.Folder.open_to_edit(".")
}

// The items that a change to the sample locks, with the shared ones in parentheses.
fn locked_by(change: Change, plan: Str = evening) -> Text {
  show = show_of(plan)
  touched = touched_by(show, change)
  var found = List<Text>()
  for item in show.items + show.floated {
    if touched.exclusive.has(item.slug) {
      found.push(item.slug)
    } else if touched.shared.has(item.slug) {
      found.push("({item.slug})")
    }
  }

  found.join(" ")
}

test "a change locks only its story and the neighbors on each side" {
  expect locked_by(:insert("otter", Story { length: 10 }, :after("fire"))) == "(fire) council"
  expect locked_by(:drop(["council"])) == "(fire) council panda"
  expect locked_by(:float(["council"])) == "(fire) council panda"
  expect locked_by(:move("headlines", :before("end"))) == "headlines fire (weather) end"
}

test "a change locks the floated stories that it takes, and no others" {
  expect locked_by(:drop(["cats"]), with_spares) == "cats"
  expect locked_by(:drop(["chess", "fire", "otter"]), with_spares)
    == "(lead) fire panda otter chess"
  expect locked_by(:unfloat("cats", :after("fire")), with_spares) == "(fire) panda cats"
  expect locked_by(:swap("cats", "fire"), with_spares) == "(lead) fire panda cats"
  expect locked_by(:float(["fire"]), with_spares) == "(lead) fire panda"
}

test "a retime locks only its own story" {
  slug: Slug = each("lead", "fire", "cats")
  expect locked_by(:retime(slug, Lengths { report: 10 }), with_spares) == slug
}

fn possible_changes(show: Show) -> List<Change> {
  stories = show.items.filter(item => not item.is_break()).map(item => item.slug)
  var changes = stories.map(story => Change.drop([story]))
  changes += stories.map(story => Change.float([story]))
  changes += stories.map(story => Change.move(story, :after("fire")))
  changes += stories.map(story => Change.retime(story, Lengths { report: 10 }))
  for spare in show.floated {
    changes.push(:drop([spare.slug]))
    changes.push(:retime(spare.slug, Lengths { report: 10 }))
    changes += stories.map(story => Change.swap(spare.slug, story))
  }

  for item in show.items {
    changes.push(:insert("moose", Story { length: 10 }, :before(item.slug)))
    for spare in show.floated { changes.push(:unfloat(spare.slug, :before(item.slug))) }
    for story in stories { changes.push(:move(story, :before(item.slug))) }
  }

  changes
}

test "a change that's no longer open is refused in the same words at its locks and at its prompt" {
  var show = show_of(with_spares)
  changes = possible_changes(show)
  show.change(:swap("cats", "panda"))
  air_at(edit show, List.filled(each(0..=8), 0))
  for change in changes {
    var at_locks: shows.Refusal? = none, at_prompt: shows.Refusal? = none
    _ = touched_by(show, change) catch refusal { at_locks = refusal }
    show.check_open(change) catch refusal { at_prompt = refusal }
    expect at_prompt == at_locks
  }
}

test "no change that can get its locks disturbs the neighbors of one that holds them" {
  show = show_of(each(evening, with_spares))
  for first in possible_changes(show) {
    wanted = touched_by(show, first)
    holder = open(here())
    expect holder.try_all(wanted) is none
    for second in possible_changes(show) {
      if open(here()).try_all(touched_by(show, second)) is not none { continue }
      var changed = copy show
      changed.change(second)
      expect touched_by(changed, first) == wanted
    }
  }
}

test "playout holds the item on air and the next, and lets go of those that have aired" {
  var show = show_of(evening), playout = open_for_playout(here()), seen = List<Text>()
  loop {
    expect playout.follow(show)
    seen.push(held_items(".", show.items))
    if show.is_over() { break }
    air_at(edit show, [0])
  }

  expect seen == [
    "",
    "(headlines) (fire)",
    "(fire) (council)",
    "(fire) (council)",
    "(council) (panda)",
    "(panda) (ads)",
    "(ads) (sport)",
    "(sport) (weather)",
    "(sport) (weather)",
    "(weather) (end)",
    "(end)",
  ]
}

test "playout says when a producer has one of its items, and takes that once it's free" {
  var show = show_of(evening), playout = open_for_playout(here())
  producer = open(here())
  expect producer.try_all(touched_by(show, :drop(["fire"]))) is none
  air_at(edit show, [0])
  expect not playout.follow(show)

  _ = take producer
  expect held_items(".", show.items) == "(headlines)"
  expect playout.follow(show)
  expect held_items(".", show.items) == "(headlines) (fire)"
}

type Wish = free | shared | exclusive | both
type Wishes = List<Wish> where it.size <= 12

test "a holder gets every lock that it wants, however many, unless another has one" (
  wishes: Wishes,
) {
  var order = List<Item>(), wanted = Neighbors {}, expected = List<Text>()
  for index, wish in wishes {
    slug = Slug.of("s{index}") else panic("that's a slug")
    order.push(Item { slug, kind: :story(Story { length: 10 }) })
    if wish is :shared | :both { wanted.shared.push(slug) }
    if wish is :exclusive | :both { wanted.exclusive.push(slug) }
    if wish is not :free {
      expected.push(if wish is :shared { "({slug})" } else { slug })
    }
  }

  holder = open(here())
  expect holder.try_all(wanted) is none
  expect held_items(".", order) == expected.join(" ")
  _ = take holder

  for index, item in order {
    rival = open(here())
    expect rival.try_all(Neighbors { exclusive: [item.slug] }) is none
    expect open(here()).try_all(wanted) == if wishes[index] is :free { none } else { item.slug }
  }
}
