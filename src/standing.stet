// Where Kit stands with a relative, as far as Mars can tell.
import ./call { is_marked_truly, was_answered, was_promised }
import ./evening { Evening }
import ./family { Relative }
import ./kitchen { Beat, Kitchen, is_well_aimed, is_well_promised }
import ./wishes { Wish }
import ./words { Saying, Words, tries_per_saying }

// The times are minutes in the kitchen.
pub type Standing =
  | not_made_up
  | past_mending
  | made_up(at: Size)
  | came_round(made_up_at: Size, at: Size)

// `heard` is the kitchen's minutes that have reached Mars, from five o'clock on.
pub fn of(tonight: Evening, relative: Relative, heard: [Beat]) -> Standing {
  proved require is_marked_truly(tonight, heard)

  // You've made up once the answer has landed well, and the time is the first at which it did.
  claim (result is :made_up(_) | :came_round(_, _)) == was_answered(tonight, relative, heard)
  claim if result is :made_up(at) | :came_round(at, _) {
    at < heard.size
      and is_well_aimed(tonight, relative, at, heard[at].words())
      and not was_answered(tonight, relative, heard[..at])
  }

  // The same goes for a promise, and coming round.
  claim if result is :made_up(_) { not was_brought_round(tonight, relative, heard) }
  claim if result is :came_round(_, at) {
    at < heard.size and not was_brought_round(tonight, relative, heard[..at]) and any wish: Wish {
      wish.holder == relative and is_well_promised(tonight, wish, at, heard[at].words())
    }
  }

  // An unmended quarrel is past mending once its tries or its quiet moments have run out.
  claim (result is :past_mending)
    == (not was_answered(tonight, relative, heard) and is_hopeless(tonight, relative, heard))

  made_up_at = heard.find_where(beat => beat.mends() == relative) else {
    return if has_no_chance_left(tonight, relative, heard) { :past_mending } else { :not_made_up }
  }

  match heard.find_where(beat => beat.brings_round_for()?.holder == relative) {
    some(at) => :came_round(made_up_at, at)
    none => :made_up(made_up_at)
  }
}

spec fn was_brought_round(tonight: Evening, relative: Relative, beats: [Beat]) -> Bool {
  any wish: Wish {
    wish.holder == relative and was_promised(tonight, wish, beats)
  }
}

spec fn is_hopeless(tonight: Evening, relative: Relative, heard: [Beat]) -> Bool {
  is_out_of_tries = any saying: Saying {
    saying.answers == tonight.grievances[Int(relative)]
      and heard.count(beat => beat.words() == :saying(saying)) >= 3
  }

  is_out_of_tries or every scene in tonight.scenes {
    if scene.subject is :quiet(who, _) and who == relative { scene.end < heard.size }
  }
}

// A try is spent only once it's heard to land. Until then, it may be the one that mends the
// quarrel.
fn has_no_chance_left(tonight: Evening, relative: Relative, heard: [Beat]) -> Bool {
  claim result == is_hopeless(tonight, relative, heard)

  tonight.has_no_quiet_left(relative, heard.size - 1) or Saying.all.any(saying => {
    saying.answers == tonight.grievance_of(relative)
      and times_landed(saying, heard) >= tries_per_saying
  })
}

fn times_landed(saying: Saying, heard: [Beat]) -> Size {
  claim result == heard.count(beat => beat.words() == :saying(saying))

  heard.count(beat => beat.arrival is some(arrival) and arrival.words == :saying(saying))
}

// Whether the kitchen, as it's left at the end, agrees with what the notes once said.
pub spec fn is_borne_out(told: Standing, relative: Relative, ending: Kitchen) -> Bool {
  match told {
    :not_made_up => true
    :past_mending => not ending.mended.has(relative)
    :made_up(_) => ending.mended.has(relative)
    :came_round(_, _) => {
      ending.mended.has(relative) and any wish: Wish {
        wish.holder == relative and ending.brought_round_for.has(wish)
      }
    }
  }
}

// If no answer lands more than three times, nothing mends a quarrel once it's past mending.
pub proof fn past_mending_is_final(tonight: Evening, beats: [Beat]) {
  require every saying: Saying {
    saying.answers is none or beats.count(beat => beat.words() == :saying(saying)) <= 3
  }

  claim every heard in 0..=beats.size {
    every relative: Relative {
      if is_hopeless(tonight, relative, beats[..heard]) and was_answered(tonight, relative, beats) {
        was_answered(tonight, relative, beats[..heard])
      }
    }
  }
}

// A saying lands as often as it was sent.
pub proof fn lands_as_often(saying: Saying, said: [Words?], beats: [Beat]) {
  require beats.size == said.size + 20
  require every minute in 0..20 { beats[minute].words() is none }
  require every minute, spoken in said { beats[minute + 20].words() == spoken }
  claim beats.count(beat => beat.words() == :saying(saying))
    == said.count(spoken => spoken == :saying(saying))

  if said.size > 0 {
    lands_as_often(saying, said[..said.size - 1], beats[..beats.size - 1])
  }
}
