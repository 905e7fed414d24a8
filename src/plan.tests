test "each kind of line is read, and comments and blank lines are skipped" {
  text = """
    # The six o'clock news
    story fire 1:50 intro 0:15

    break ads 2:00 at 3:00  # sold
    story panda 0:40 optional
    story otter 0:30 intro 0:05 optional
    end at 6:00
    """
  expect parse(text).items == [
    Item { slug: "fire", kind: :story(Story { intro: 15, length: 110 }) },
    Item { slug: "ads", kind: :fixed(Break { at: 180, length: 120 }) },
    Item { slug: "panda", kind: :story(Story { length: 40, is_optional: true }) },
    Item { slug: "otter", kind: :story(Story { intro: 5, length: 30, is_optional: true }) },
    Item { slug: "end", kind: :fixed(Break { at: 360, length: 0 }) },
  ]
}

test "a mistake is reported with its line" {
  expect parse("") fails BadPlan { line_number: 1, problem: :no_end }
  expect parse("story a 1:00\n") fails BadPlan { line_number: 2, problem: :no_end }
  expect parse("\nsong a 1:00") fails BadPlan { line_number: 2, problem: :unknown_line }
  expect parse("story a") fails BadPlan { line_number: 1, problem: :bad_story }
  expect parse("story a 1:00 optinal") fails BadPlan { line_number: 1, problem: :bad_story }
  expect parse("break a 1:00") fails BadPlan { line_number: 1, problem: :bad_break }
  expect parse("end 1:00") fails BadPlan { line_number: 1, problem: :bad_end }
  expect parse("story -a 1:00") fails BadPlan { line_number: 1, problem: :bad_slug }
  expect parse("story a 60") fails BadPlan { line_number: 1, problem: :bad_time }
  expect parse("story a 1:00\nstory a 2:00") fails BadPlan {
    line_number: 2,
    problem: :repeated_slug,
  }

  expect parse("break a 1:00 at 1:00\nend at 1:59") fails BadPlan {
    line_number: 2,
    problem: :overlap,
  }

  expect parse("end at 1:00\nstory a 1:00") fails BadPlan { line_number: 2, problem: :after_end }
}

test "any story may be floated, and those keep the plan's order" {
  lines = ["story d 0:10", "story c 0:10 optional", "story b 0:10 intro 0:05 optional"]
  planned = parse("story floated 0:10\n{lines.join(" floated\n")} floated  # spare\nend at 1:00")
  expect planned.items.map(item => item.slug) == ["floated", "end"]
  expect planned.floated == parse("{lines.join("\n")}\nend at 1:00").items[..3]
}

test "floated is only a story's last word, and doesn't free its slug" {
  expect parse("story a 1:00 floated optional") fails BadPlan { problem: :bad_story, .. }
  expect parse("story a 1:00 floated floated") fails BadPlan { problem: :bad_story, .. }
  expect parse("break a 1:00 at 1:00 floated") fails BadPlan { problem: :bad_break, .. }
  expect parse("end at 1:00 floated") fails BadPlan { problem: :bad_end, .. }
  expect parse("end at 1:00\nstory a 1:00 floated") fails BadPlan { problem: :after_end, .. }
  expect parse("story a 1:00 floated\nstory a 2:00") fails BadPlan { problem: :repeated_slug, .. }
}
