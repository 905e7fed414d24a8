import clock { FakeRandom }
import system { Disks, FakeDisk }
import unix { FakeProcess, ProcessControl }
import ./plan
import ./samples { at_second, evening, with_spares }

with Fs, Disk, Disks, FileInfo, FileControl = FakeDisk.new(), Random = FakeRandom.new()
with ProcessControl = FakeProcess.new()

fn entry_path(number: Int) -> Path { "six/journal/{entry_name(number)}" }

fn first_take() -> Event { :aired(Cue { slug: "headlines", part: :main }, at_second(0)) }

test "what was saved survives a power cut" {
  var journal = create("six", plan.parse(evening))
  expect journal.try_add(first_take()) and journal.try_add(:changed(:drop(["panda"])))
  Disk.restart(each(0..10))
  expect open("six").show == journal.show
}

test "a change that loses the race to a take is judged again, and refused" {
  var playout = create("six", plan.parse(evening)), producer = open("six")
  change: Event = :changed(:move("fire", :after("panda")))
  expect playout.try_add(first_take())
  expect not producer.try_add(change)
  producer.catch_up()
  expect producer.try_add(change) fails shows.Refusal(:too_late("fire"))
  expect open("six").show == playout.show
  expect io.list_names("six/drafts").is_empty()
}

test "a show has to be created, and only once" {
  expect open("six") fails Trouble(:no_show)
  _ = create("six", plan.parse(evening))
  expect create("six", plan.parse("end at 1:00")) fails ShowExists(_)
}

test "an entry that's missing, unreadable or against the rules is reported" {
  var journal = create("six", plan.parse(evening))
  expect journal.try_add(first_take()) and journal.try_add(:changed(:drop(["panda"])))
  io.remove(entry_path(1))
  expect open("six") fails Trouble(:damaged(1))
  io.save(entry_path(1), each("", `{"changed":{"drop":["ads"]}}`))
  expect open("six") fails Trouble(:damaged(1))
}

test "a damaged plan isn't taken for a missing show" {
  _ = create("six", plan.parse(evening))
  io.save(entry_path(0), each("", `{"items":[]}`))
  expect open("six") fails Trouble(:damaged(0))
}

test "an entry that can't be read isn't taken for the end of the journal" {
  var journal = create("six", plan.parse(evening))
  io.make_folders(entry_path(1))
  expect journal.catch_up() fails io.Error(_)
}

test "a rename that fails is reported, and as uncertain if the disk may have made it" {
  var journal = create("six", plan.parse(evening))
  reason: system.FsError = each(:full, :other)
  FileControl.rename_new_in.answer_next(:failed(reason))
  if reason is :full {
    expect journal.try_add(first_take()) fails io.Error(io.Error { reason: :full, .. })
    expect io.list_names("six/drafts").is_empty()
  } else {
    expect journal.try_add(first_take()) fails Trouble(:unconfirmed(_))
  }

  expect journal.show.aired.is_empty() and open("six").show == journal.show
}

test "a show that has lost its plan is reported, and a new one doesn't inherit its takes" {
  var journal = create("six", plan.parse(evening))
  expect journal.try_add(first_take())
  io.remove(entry_path(0))
  expect create("six", plan.parse(evening)) fails ShowExists(_)
  expect open("six") fails Trouble(:damaged(0))
}

test "whichever entries are lost, a show is only read up to its end, and a new one starts afresh" {
  var journal = create("six", plan.parse(evening)), versions: List<Show> = [copy journal.show]
  for event in [first_take(), :changed(:drop(["panda"])), :resumed] {
    journal.add(event)
    versions.push(journal.show)
  }

  is_kept = versions.map(_ => each(true, false))
  for number, kept in is_kept {
    if not kept { io.remove(entry_path(number)) }
  }

  first_lost = is_kept.find(false) else is_kept.size
  if is_kept[first_lost..].has(true) {
    expect open("six") fails Trouble(:damaged(first_lost))
  } else if first_lost > 0 {
    expect open("six").show == versions[first_lost - 1]
  } else {
    expect open("six") fails Trouble(:no_show)
  }

  if is_kept.has(true) {
    expect create("six", plan.parse(evening)) fails ShowExists(_)
  } else {
    expect create("six", plan.parse(evening)).show == open("six").show
  }
}

test "an event is saved once, however many races it loses" {
  var journal = create("six", plan.parse(evening))
  for _ in 0..each(0, 1, 4, 30, 1000) { FileControl.rename_new_in.answer_next(:failed(:exists)) }
  journal.add(:changed(:drop(["panda"])))
  expect journal.show.items.size == 7 and open("six").show == journal.show
  expect entry_numbers(journal.entries) == [0, 1]
}

test "the plan's floated stories are saved" {
  created = create("six", plan.parse(with_spares))
  expect created.show.floated.size == 3 and open("six").show == created.show
}

test "a show from before stories could be floated still opens" {
  _ = create("six", plan.parse(evening))
  old_plan = `{"items":[{"slug":"a","kind":{"story":{"length":10,"is_optional":false}}},{"slug":"end","kind":{"fixed":{"at":60,"length":0}}}]}`
  io.save(entry_path(0), old_plan)
  io.save(entry_path(1), `{"changed":{"drop":["a"]}}`)
  expect open("six").show == samples.show_of("end at 1:00")
}
