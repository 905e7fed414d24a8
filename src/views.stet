// The text that producers read.
import time
import unicode
import ./advice { Advice }
import ./items { Item, Part }
import ./shows { Cue, Show }
import ./times
import ./timing

pub fn running_order(show: Show, now: Moment) -> Text {
  backtimes = timing.blocks(show, now).flat_map(block => block.backtimes)
  var rows: List<List<Text>> = [["STATE", "SLUG", "LENGTH", "BACKTIME", "NOTES"]]
  for position, item in show.items {
    backtime = if position < show.aired.size {
      ""
    } else {
      times.format(backtimes[position - show.aired.size])
    }

    rows.push([
      state(show, position),
      item.slug,
      times.format(item.length()),
      backtime,
      notes(item),
    ])
  }

  for story in show.floated {
    rows.push(["floated", story.slug, times.format(story.length()), "", notes(story)])
  }

  unicode.format_table(rows, [:left, :left, :right, :right]) + "\n" + block_timings(show, now)
}

fn state(show: Show, position: Int) -> Str {
  if show.is_over() or position < show.aired.size - 1 { return "aired" }
  if position < show.aired.size { return "ON AIR" }
  if position < show.locked_count() { "NEXT" } else { "open" }
}

fn notes(item: Item) -> Text {
  match item.kind {
    :fixed(_) => "== fixed =="
    :story(story) => {
      var parts = List<Text>()
      if story.intro is some(intro) { parts.push("with {times.format(intro)} intro") }
      if story.is_optional { parts.push("optional") }
      parts.join(", ")
    }
  }
}

pub const show_is_over = "the show is over\n"

// A line for each block that's still to finish, with what to cut if it's over or bring back if it's
// under. The required stories that are floated come last, so that they aren't forgotten.
pub fn block_timings(show: Show, now: Moment) -> Text {
  if show.is_over() { return show_is_over }
  var lines = ""
  for advised in advice.suggest(show, now) {
    closing = show.items[advised.block.closing]
    remedy = cut_advice(advised) + fill_advice(advised)
    lines.add("to {closing.slug}: {over_or_under(advised.over)}{remedy}\n")
  }

  lines + reminder("required but floated", show.floated.filter(story => not story.is_optional()))
}

fn reminder(label: Str, stories: [Item]) -> Text {
  if stories.is_empty() { "" } else { "{label}: {slugs(stories)}\n" }
}

fn slugs(stories: [Item]) -> Text { stories.map(story => "{story.slug}").join(" ") }

fn cut_advice(advised: Advice) -> Text {
  if advised.over <= 0 { return "" }
  if advised.cuts.is_empty() { return "; no optional story can be cut" }

  left = advised.outcome()
  "; cut {slugs(advised.cuts)} {if left > 0 { "and it's still" } else { "to be" }} {over_or_under(left)}"
}

fn fill_advice(advised: Advice) -> Text {
  if advised.fill.is_empty() { return "" }
  "; unfloat {slugs(advised.fill)} to be {over_or_under(advised.outcome())}"
}

fn over_or_under(over: Int) -> Text {
  if over == 0 { return "on time" }
  "{times.format(over.abs())} {if over > 0 { "over" } else { "under" }}"
}

// Playout's line for a take.
pub fn cue_line(show: Show, cue: Cue, at: Moment) -> Text {
  "{times.format(timing.show_clock(show, at))} TAKE {cue_name(cue)}\n"
}

pub fn cue_name(cue: Cue) -> Text {
  if cue.part is :intro { "{cue.slug}/intro" } else { "{cue.slug}" }
}

// Sets playout's other lines apart from its cues.
pub fn indent(text: Str) -> Text { text.lines().map(line => "     {line}\n").join("") }

// What has really aired: when each part started and how long it ran, beside what was planned.
pub fn as_run(show: Show) -> Text {
  var rows: List<List<Text>> = [["UTC", "CLOCK", "CUE", "PLANNED", "RAN", "NOTES"]]
  for position, airing in show.aired {
    end = show.aired.get(position + 1)?.at
    if show.items[position].has_intro() {
      rows.push(as_run_row(show, position, :intro, airing.at, airing.report_at))
      if airing.report_at is some(start) {
        rows.push(as_run_row(show, position, :main, start, end))
      }
    } else {
      rows.push(as_run_row(show, position, :main, airing.at, end))
    }
  }

  log = unicode.format_table(rows, [:left, :right, :left, :right, :right])
  if show.is_over() { log + reminder("never aired", show.floated) } else { log }
}

fn as_run_row(show: Show, position: Int, part: Part, start: Moment, end: Moment?) -> List<Text> {
  item = show.items[position]
  clock = timing.show_clock(show, start)
  ran = end.map(moment => times.format(timing.show_clock(show, moment) - clock)) else ""
  var remarks = List<Text>()
  if item.kind is :fixed(fixed) { remarks.push(late_or_early(clock - fixed.at)) }
  if show.aired[position].was_interrupted { remarks.push("playout was interrupted") }

  name = cue_name(Cue { slug: item.slug, part })
  [
    time.format_ms(start),
    times.format(clock),
    name,
    times.format(item.part_length(part)),
    ran,
    remarks.join(", "),
  ]
}

fn late_or_early(late: Int) -> Text {
  if late == 0 { return "on time" }
  "{times.format(late.abs())} {if late > 0 { "late" } else { "early" }}"
}
