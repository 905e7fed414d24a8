// What a running order is made of: stories, and breaks at fixed times.
import ./times { Seconds }

// The name by which producers refer to an item.
pub type Slug = Text where is_slug(it), "must be one word of letters, digits, - and _"

fn is_slug(text: Str) -> Bool {
  not text.is_empty()
    and not text.starts_with("-")
    and text.bytes.all(byte => byte.is_letter() or byte.is_digit() or byte is '-' | '_')
}

// An introduction is a part of its report's story, so no change can separate the two.
pub data Story { intro: Seconds? = none, length: Seconds, is_optional: Bool = false }

// `at` is on the show's clock. The end of the show is a break with no length.
pub data Break { at: Seconds, length: Seconds }

// A story's new lengths. With no `intro`, its introduction stays as it is.
pub data Lengths { intro: Seconds? = none, report: Seconds }

pub type Kind = story(Story) | fixed(Break)
pub data Item { slug: Slug, kind: Kind }

pub fn Item.is_break(self) -> Bool { @kind is :fixed(_) }
pub fn Item.is_optional(self) -> Bool { @kind is :story(story) and story.is_optional }
pub fn Item.has_intro(self) -> Bool { @kind is :story(story) and story.intro is not none }

// The planned length, with the introduction if there is one.
pub fn Item.length(self) -> Int {
  // An item is timed at just what playout gives it.
  claim result == @part_length(:intro) + @part_length(:main)

  match @kind {
    :story(story) => (story.intro else 0) + story.length
    :fixed(fixed) => fixed.length
  }
}

pub spec fn total_length(stories: [Item]) -> Int { stories.sum(story => story.length()) }

pub fn Item.retime(edit self, lengths: Lengths) {
  :story(story) = @kind else panic("only stories are retimed")
  @kind = :story(Story { ..story, intro: lengths.intro else story.intro, length: lengths.report })
}

// A story's `main` part is its report. A break has only that part.
pub type Part = intro | main

pub fn Item.part_length(self, part: Part) -> Seconds {
  match (@kind, part) {
    (:story(story), :intro) => story.intro else 0
    (:story(story), :main) => story.length
    (:fixed(_), :intro) => 0
    (:fixed(fixed), :main) => fixed.length
  }
}
