// Reads the text file that a show starts from. README.md describes its lines.
import json { Json }
import ./items { Break, Item, Slug, Story }
import ./times { Seconds }

// The running order, and the stories that start out floated.
pub data Plan { items: List<Item>, floated: List<Item> = [] }

pub Plan is Json { is_saved = true }

pub table Problem | message: LogLine {
  not_utf8        | "the line isn't UTF-8"
  unknown_line    | "a line must begin with story, break or end"
  bad_story       | "expected: story SLUG LENGTH [intro LENGTH] [optional] [floated]"
  bad_break       | "expected: break SLUG LENGTH at TIME"
  bad_end         | "expected: end at TIME"
  bad_slug        | "a slug must be one word of letters, digits, - and _"
  bad_time        | "a time must be M:SS or H:MM:SS, from 0:01 to 24:00:00"
  repeated_slug   | "that slug is already in use"
  overlap         | "that time is before the previous break is over"
  after_end       | "nothing can follow the end"
  no_end          | "the last line must be: end at TIME"
}

pub data BadPlan { line_number: Int, problem: Problem }

pub BadPlan is Shown {
  fn text(self) -> LogLine { "line {@line_number} of the plan: {@problem.message}" }
}

const byte_order_mark = "\u{feff}"

pub fn parse(contents: [u8]) -> Plan {
  var planned = Plan { items: [] }, slugs = Set<Text>(), previous_break_end = 0, has_ended = false
  lines = (contents.strip_prefix(byte_order_mark) else contents).lines()
  for index, bytes in lines {
    line_number = index + 1
    line = bytes.utf8() else fail BadPlan { line_number, problem: :not_utf8 }
    words = line.cut('#').0.words().list()
    if words.is_empty() { continue }

    if has_ended { fail BadPlan { line_number, problem: :after_end } }
    is_floated = words is ["story", _, _, .., "floated"]
    item = parse_item(if is_floated { words[..words.size - 1] } else { words[..] }) catch problem {
      fail BadPlan { line_number, problem }
    }

    if not slugs.add(item.slug) { fail BadPlan { line_number, problem: :repeated_slug } }
    if item.kind is :fixed(fixed) {
      if fixed.at < previous_break_end { fail BadPlan { line_number, problem: :overlap } }
      previous_break_end = fixed.at + fixed.length
    }

    has_ended = words[0] == "end"
    if is_floated { planned.floated.push(item) } else { planned.items.push(item) }
  }

  if not has_ended {
    fail BadPlan { line_number: lines.size + 1, problem: :no_end }
  }

  planned
}

fn parse_item(words: [Str]) -> Item {
  match words {
    ["story", slug, length, ..] => Item {
      slug: parse_slug(slug),
      kind: :story(parse_story(length, words[3..])),
    }
    ["story", ..] => fail Problem.bad_story
    ["break", slug, length, "at", at] => Item {
      slug: parse_slug(slug),
      kind: :fixed(Break { at: parse_time(at), length: parse_time(length) }),
    }
    ["break", ..] => fail Problem.bad_break
    ["end", "at", at] => Item { slug: "end", kind: :fixed(Break { at: parse_time(at), length: 0 }) }
    ["end", ..] => fail Problem.bad_end
    else => fail Problem.unknown_line
  }
}

fn parse_story(length: Str, extras: [Str]) -> Story {
  story = Story { length: parse_time(length) }
  match extras {
    [] => story
    ["optional"] => Story { ..story, is_optional: true }
    ["intro", intro] => Story { ..story, intro: parse_time(intro) }
    ["intro", intro, "optional"] => Story { ..story, intro: parse_time(intro), is_optional: true }
    else => fail Problem.bad_story
  }
}

fn parse_slug(word: Str) -> Slug { Slug.of(word) else fail Problem.bad_slug }
fn parse_time(word: Str) -> Seconds { times.parse(word) else fail Problem.bad_time }
