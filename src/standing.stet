// Where Kit stands with a relative, as far as Mars can tell.
import ./family { Relative }
import ./kitchen { Beat }

// The times are minutes in the kitchen.
pub type Standing = not_made_up | made_up(at: Size) | came_round(made_up_at: Size, at: Size)

// `heard` is the kitchen's minutes that have reached Mars, from five o'clock on.
pub fn of(relative: Relative, heard: [Beat]) -> Standing {
  made_up_at = heard.find_where(beat => beat.mends() == relative) else return :not_made_up
  match heard.find_where(beat => beat.grants()?.holder == relative) {
    some(at) => :came_round(made_up_at, at)
    none => :made_up(made_up_at)
  }
}
