// Lengths and times on the show's clock, written as a newsroom writes them: 1:30 or 1:05:00.

const seconds_per_day = 24 * 60 * 60

pub type Seconds = Int where 0 <= it <= seconds_per_day

// A length as it's given on the command line.
pub data Length { seconds: Seconds }

pub Length is Shown {
  fn text(self) -> Text { format(@seconds) }
}

pub Length is FromText {
  misfit = "must be M:SS or H:MM:SS, from 0:01 to 24:00:00"
  fn read(text: Str) -> Length? { Length { seconds: try parse(text) } }
}

// Reads M:SS or H:MM:SS. Nothing in a show takes no time, so 0:00 is refused.
pub fn parse(text: Str) -> Seconds? {
  total = match text.split(':').list() {
    [minutes, seconds] => (try leading_field(minutes)) * 60 + (try later_field(seconds))
    [hours, minutes, seconds] => (try leading_field(hours)) * 3600
      + (try later_field(minutes)) * 60
      + (try later_field(seconds))
    else => return none
  }

  if total == 0 { none } else { Seconds.of(total) }
}

fn leading_field(digits: Str) -> Int? { Int(try u32.of(try digits.parse_digits(10))) }

fn later_field(digits: Str) -> Int? {
  number = try leading_field(digits)
  if digits.size == 2 and number < 60 { number } else { none }
}

pub fn format(seconds: Int) -> Text {
  sign = if seconds < 0 { "-" } else { "" }
  minutes = seconds.abs() / 60
  rest = (seconds.abs() % 60).zero_pad(2)
  if minutes < 60 { return "{sign}{minutes}:{rest}" }
  "{sign}{minutes / 60}:{(minutes % 60).zero_pad(2)}:{rest}"
}
