// The shows that several modules' tests share.
import ./items { Break, Item, Slug, Story }
import ./plan
import ./shows { Show }

// Its first block is 0:30 over, and its second is 0:20 under.
pub const evening = """
  story headlines 0:30
  story fire 1:20 intro 0:10
  story council 0:50
  story panda 0:40 optional
  break ads 1:00 at 3:00
  story sport 0:50 intro 0:10
  story weather 0:40
  end at 6:00
  """

// Its first block is 0:20 over, and its second is 0:45 under.
pub const with_spares = """
  story lead 0:30
  story otter 0:25 optional floated
  story fire 1:00 intro 0:10
  story panda 0:40 optional
  break ads 1:00 at 2:00
  story weather 1:00
  story cats 0:15 intro 0:05 optional floated
  story chess 0:45 optional floated
  end at 4:45
  """

pub const lead_and_fire = "story lead 0:30 intro 0:10\nstory fire 1:00\nend at 1:40\n"

pub fn show_of(text: Str) -> Show {
  planned = plan.parse(text)
  Show.new(planned.items, planned.floated)
}

// The moment at which the show's clock reads this.
pub fn at_second(second: Int) -> Moment { Moment.from_seconds(1_800_000_000) + second * 1s }

// Airs the next cue at each of these seconds.
pub fn air_at(edit show: Show, seconds: [Int]) {
  for second in seconds {
    show.air(show.next_cue() else panic("the show is over"), at_second(second))
  }
}

pub type Short = Int where 1 <= it <= 40
pub type Room = Int where 0 <= it <= 150

// A break comes `room` seconds after the one before it is over.
pub type DrawnItem =
  | required(intro: Short?, length: Short)
  | optional(intro: Short?, length: Short)
  | fixed(room: Room, length: Short)

// A generated show. Each entry of `takes` airs a cue, and lets it run for that many seconds.
pub data DrawnShow { items: List<DrawnItem>, last_room: Room, takes: List<Short> }
  where items.size <= 10 and takes.size <= 6

// Returns the show, and what its clock reads.
pub fn DrawnShow.build(self) -> (Show, Int) {
  var planned = List<Item>(), break_end = 0
  for index, drawn in @items {
    slug = Slug.of("s{index}") else panic("that's a slug")
    match drawn {
      :required(intro, length) | :optional(intro, length) => {
        story = Story { intro, length, is_optional: drawn is :optional(_, _) }
        planned.push(Item { slug, kind: :story(story) })
      }
      :fixed(room, length) => {
        planned.push(Item { slug, kind: :fixed(Break { at: break_end + room, length }) })
        break_end += room + length
      }
    }
  }

  planned.push(Item { slug: "end", kind: :fixed(Break { at: break_end + @last_room, length: 0 }) })
  var show = Show.new(planned)
  var second = if planned[0].kind is :fixed(fixed) { Int(fixed.at) } else { 0 }
  for ran in @takes {
    if show.is_over() { break }
    air_at(edit show, [second])
    second += ran
  }

  (show, second)
}

pub data Spare { intro: Short?, length: Short, is_optional: Bool }
pub type Spares = List<Spare> where it.size <= 7

// Floats these stories in a show, unless it's too late to add them.
pub fn add_spares(edit show: Show, spares: [Spare]) {
  for index, spare in spares {
    slug = Slug.of("f{index}") else panic("that's a slug")
    story = Story { intro: spare.intro, length: spare.length, is_optional: spare.is_optional }
    show.change(:insert(slug, story, :before("end"))) catch _ { return }
    show.change(:float([slug]))
  }
}
