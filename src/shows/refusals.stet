// Why a show can refuse something, and how that's worded.
part of shows

pub type Refusal =
  | unknown(Slug)
  | in_use(Slug)
  | is_break(Slug)
  | is_floated(Slug)
  | not_floated(Slug)
  | too_late(Slug)
  | too_late_for(Place)
  | show_is_over
  | no_end
  | out_of_turn(Slug)

pub Refusal is Shown {
  fn text(self) -> LogLine {
    match self {
      :in_use(slug) => "{slug} is already in the running order"
      :unknown(slug) => "{slug} isn't in the running order"
      :is_break(slug) => "{slug} is a fixed break"
      :is_floated(slug) => "{slug} is floated"
      :not_floated(slug) => "{slug} isn't floated"
      :too_late(slug) => "too late: {slug} is next, on air or aired"
      :too_late_for(:before(slug)) => "too late: playout has locked the place before {slug}"
      :too_late_for(:after(slug)) => "too late: playout has locked the place after {slug}"
      :show_is_over => "too late: the show is over"
      :no_end => "nothing can follow the end of the show"
      :out_of_turn(slug) => "{slug} isn't next to air"
    }
  }
}
