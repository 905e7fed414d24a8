import ./samples { air_at, at_second, evening, show_of }

test "every part airs in order, with each introduction just before its report" {
  var show = show_of(evening), cues = List<Text>()
  while show.next_cue() is some(cue) {
    cues.push(if cue.part is :intro { "({cue.slug})" } else { "{cue.slug}" })
    show.air(cue, at_second(cues.size))
  }

  expect cues.join(" ") == "headlines (fire) fire council panda ads (sport) sport weather end"
  expect show.aired[1] == Airing { slug: "fire", at: at_second(2), report_at: at_second(3) }
  expect show.is_over()
}

test "nothing airs out of turn" {
  var show = show_of(evening)
  air_at(edit show, [0])
  slug: Slug = each("headlines", "fire", "council")
  expect show.air(Cue { slug, part: :main }, at_second(30)) fails :out_of_turn(_)
}

test "a show needs an end, and a slug for each item" {
  planned = show_of(evening).items
  expect Show.new([]) fails :no_end
  expect Show.new(planned[..2]) fails :no_end
  expect Show.new(planned + planned) fails :in_use("headlines")
}
