// A small show that several modules' tests share.
import ./plan
import ./shows { Show }

// Its first block is 0:30 over, and its second is 0:20 under.
pub const evening = """
  story headlines 0:30
  story fire 1:20 intro 0:10
  story council 0:50
  story panda 0:40 optional
  break ads 1:00 at 3:00
  story sport 0:50 intro 0:10
  story weather 0:40
  end at 6:00
  """

pub fn show_of(text: Str) -> Show { Show.new(plan.parse(text)) }

// The moment at which the show's clock reads this.
pub fn at_second(second: Int) -> Moment { Moment.from_seconds(1_800_000_000) + second * 1s }

// Airs the next cue at each of these seconds.
pub fn air_at(edit show: Show, seconds: [Int]) {
  for second in seconds {
    show.air(show.next_cue() else panic("the show is over"), at_second(second))
  }
}
