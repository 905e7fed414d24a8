import ./samples { DrawnShow, Spares, add_spares, air_at, at_second, evening, show_of }
import ./items { Slug }

test "the running order shows what's locked, the backtimes and each block's timing" {
  var show = show_of(evening)
  air_at(edit show, [0, 30])
  expect running_order(show, at_second(31)) == """
    STATE   SLUG       LENGTH  BACKTIME  NOTES
    aired   headlines    0:30
    ON AIR  fire         1:30            with 0:10 intro
    NEXT    council      0:50      1:30
    open    panda        0:40      2:20  optional
    open    ads          1:00      3:00  == fixed ==
    open    sport        1:00      4:20  with 0:10 intro
    open    weather      0:40      5:20
    open    end          0:00      6:00  == fixed ==

    to ads: 0:30 over; cut panda to be 0:10 under
    to end: 0:20 under

    """
}

test "floated stories are listed below the end, and are neither timed nor cut" {
  show = show_of("story b 0:15 intro 0:05 optional floated\nstory a 1:00\nend at 0:50")
  expect running_order(show, at_second(0)) == """
    STATE    SLUG  LENGTH  BACKTIME  NOTES
    open     a       1:00     -0:10
    open     end     0:00      0:50  == fixed ==
    floated  b       0:20            with 0:05 intro, optional

    to end: 0:10 over; no optional story can be cut

    """
}

fn timings(plan: Str) -> Text { block_timings(show_of(plan), at_second(0)) }

test "the advice says when cuts aren't enough" {
  stories = "story a 1:00\nstory b 0:10 optional\n"
  expect timings("{stories}end at 1:10") == "to end: on time\n"
  expect timings("{stories}end at 1:00") == "to end: 0:10 over; cut b to be on time\n"
  expect timings("{stories}end at 0:55") == "to end: 0:15 over; cut b and it's still 0:05 over\n"
  expect timings("story a 1:00\nend at 0:55") == "to end: 0:05 over; no optional story can be cut\n"
}

test "the advice is for each block, and counts the introductions of its cuts" {
  first = "story a 0:20 intro 0:10 optional\nbreak ads 0:10 at 0:05\n"
  expect timings("{first}story b 0:10 optional\nstory c 0:15 optional\nstory d 0:30\nend at 0:50")
    == "to ads: 0:25 over; cut a to be 0:05 under\nto end: 0:20 over; cut b c to be 0:05 under\n"
}

test "the log has each part's real start and length, and how late each break was" {
  var show = show_of(evening)
  air_at(edit show, [0, 28, 40, 125, 170, 210, 270])
  expect as_run(show) == """
    UTC                       CLOCK  CUE          PLANNED   RAN  NOTES
    2027-01-15T08:00:00.000Z   0:00  headlines       0:30  0:28
    2027-01-15T08:00:28.000Z   0:28  fire/intro      0:10  0:12
    2027-01-15T08:00:40.000Z   0:40  fire            1:20  1:25
    2027-01-15T08:02:05.000Z   2:05  council         0:50  0:45
    2027-01-15T08:02:50.000Z   2:50  panda           0:40  0:40
    2027-01-15T08:03:30.000Z   3:30  ads             1:00  1:00  0:30 late
    2027-01-15T08:04:30.000Z   4:30  sport/intro     0:10

    """
}

test "the log tells an early break from a late one" {
  (second, remark) = each((57, "0:03 early"), (60, "on time"), (63, "0:03 late"))
  var show = show_of("story a 1:00\nend at 1:00")
  air_at(edit show, [0, second])
  expect as_run(show).ends_with("  {remark}\n")
}

const three_floated = """
  story fire 0:10 floated
  story otter 0:10 optional floated
  story court 0:10 floated
  story a 1:00
  end at 1:00
  """

test "the timing ends with the required stories that are floated, until the show is over" {
  var show = show_of(three_floated)
  expected = "to end: on time\nrequired but floated: fire court\n"
  expect running_order(show, at_second(0)).ends_with("\n\n{expected}")
  air_at(edit show, [0])
  expect block_timings(show, at_second(0)) == expected
  air_at(edit show, [60])
  expect block_timings(show, at_second(60)) == "the show is over\n"
  expect running_order(show, at_second(60)).count("\nfloated  ") == 3
}

test "once the show is over, the log ends with all that's floated" {
  var show = show_of(three_floated)
  air_at(edit show, [0])
  expect not as_run(show).contains("never aired")
  air_at(edit show, [60])
  expect as_run(show).ends_with("  on time\nnever aired: fire otter court\n")
}

test "a block that's under is offered a fill, if any fits" {
  spares = "story otter 0:25 optional floated\nstory cats 0:15 intro 0:05 optional floated\n"
  expect timings("{spares}end at 1:00")
    == "to end: 1:00 under; unfloat otter cats to be 0:15 under\n"
  expect timings("{spares}end at 0:20") == "to end: 0:20 under; unfloat cats to be on time\n"
  expect timings("{spares}end at 0:19") == "to end: 0:19 under\n"
}

// Does what a line of the timing advises. Returns its break, and how late the line says that'll be.
fn follow(edit show: Show, line: Str) -> (Slug, Int) {
  words = line.words().list()
  closing = Slug.of(words[1].trim_suffix(":")) else panic("each line names its break")
  (figure, advice) = line.cut(';')
  advised = (advice else "").words().list()
  for word in advised {
    story = (show.items + show.floated).first_where(item => item.slug == word) else continue
    show.change(
      if advised[0] == "cut" { :drop([story.slug]) } else { :unfloat(story.slug, :before(closing)) }
    )
  }

  outcome = if advised.first() is some("cut" | "unfloat") { line } else { figure }
  [.., time, "over"] = outcome.words().list() else return (closing, 0)
  (closing, times.parse(time) else panic("that's a time"))
}

test "if all the advice is followed and the rest goes to plan, each break is as late as was said" (
  drawn: DrawnShow,
  spares: Spares,
  is_standing_by: Bool,
) {
  var (show, second) = drawn.build()
  add_spares(edit show, spares)
  show.set_standby(is_standing_by and show.aired.is_empty())
  var now = at_second(second), said = List<(Slug, Int)>()
  timings = block_timings(show, now)
  for line in timings.lines() {
    if line.starts_with("to ") { said.push(follow(edit show, line)) }
  }

  var happened = List<(Slug, Int)>()
  while show.next_cue() is some(cue) {
    now = max(now, timing.next_take(show) else now)
    show.air(cue, now)
    if show.items[show.aired.size - 1].kind is :fixed(fixed) {
      happened.push((cue.slug, timing.show_clock(show, now) - fixed.at))
    }
  }

  expect happened == said
}
