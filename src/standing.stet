// Where Kit stands with a relative, as far as Mars can tell.
import ./evening { Evening }
import ./family { Relative }
import ./kitchen { Beat }
import ./words { Saying, tries_per_saying }

// The times are minutes in the kitchen.
pub type Standing =
  | not_made_up
  | past_mending
  | made_up(at: Size)
  | came_round(made_up_at: Size, at: Size)

// `heard` is the kitchen's minutes that have reached Mars, from five o'clock on.
pub fn of(tonight: Evening, relative: Relative, heard: [Beat]) -> Standing {
  made_up_at = heard.find_where(beat => beat.mends() == relative) else {
    return if has_no_chance_left(tonight, relative, heard) { :past_mending } else { :not_made_up }
  }

  match heard.find_where(beat => beat.grants()?.holder == relative) {
    some(at) => :came_round(made_up_at, at)
    none => :made_up(made_up_at)
  }
}

// A try is spent only once it's heard to land. Until then, it may be the one that mends the
// quarrel.
fn has_no_chance_left(tonight: Evening, relative: Relative, heard: [Beat]) -> Bool {
  tonight.has_no_quiet_left(relative, heard.size - 1) or Saying.all.any(saying => {
    saying.answers == tonight.grievance_of(relative)
      and times_landed(saying, heard) >= tries_per_saying
  })
}

fn times_landed(saying: Saying, heard: [Beat]) -> Size {
  heard.count(beat => beat.arrival is some(arrival) and arrival.words == :saying(saying))
}
