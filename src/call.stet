// The call between the two planets. It's the only way in to the kitchen or out of it, and the only
// clock, so this module is where the delay is kept.
//
// The claims spell out the spec's twenty minutes, so that they check `delay` too.
import ./evening { Evening }
import ./family { Relative, Vote }
import ./kitchen { Beat, Kitchen, is_well_aimed, is_well_promised, vote_cast }
import ./minutes { delay }
import ./standing { Standing }
import ./wishes { Wish }
import ./words { Words }

// The call ends when Mars hears the light go off.
pub const call_ends = evening.lights_out + delay

// Both lists have an item for each minute since five o'clock. A call is unique, since a copy could
// be run ahead to hear what hasn't arrived.
pub unique type Call {
  pub readonly said: List<Words?>,  // What left Mars in that minute.
  beats: List<Beat>,                // What happened in the kitchen.
  kitchen: Kitchen,
}
  // The two households have always lived the same number of minutes.
  claim @beats.size == @said.size

  // In each minute, the kitchen got exactly what was said twenty minutes before, if anything.
  claim every minute, beat in @beats { beat.words() == landing(@said, minute) }

  // The kitchen remembers just what has landed: the last vote, each quarrel that was answered, and
  // each promise that came at the right moment.
  claim remembers(@kitchen, @beats)

  // The first answer to each quarrel is marked, and the first of each promise, and nothing else is.
  claim is_marked_truly(@kitchen.tonight, @beats)

  // It's the same evening throughout.
  claim every method { @kitchen.tonight == (old @kitchen).tonight }

  // What's been said, on either planet, is never changed or taken back.
  claim every method {
    @said.size >= (old @said).size and @said[..(old @said).size] == old @said
  }
  claim every method {
    @beats.size >= (old @beats).size and @beats[..(old @beats).size] == old @beats
  }

spec fn landing(said: [Words?], minute: Int) -> Words? {
  if 20 <= minute < said.size + 20 { said[minute - 20] } else { none }
}

spec fn remembers(kitchen: Kitchen, beats: [Beat]) -> Bool {
  kitchen.vote == last_vote(kitchen.tonight, beats)
    and every relative: Relative {
      kitchen.mended.has(relative) == was_answered(kitchen.tonight, relative, beats)
    }
    and every wish: Wish {
      kitchen.brought_round_for.has(wish) == was_promised(kitchen.tonight, wish, beats)
    }
}

spec fn last_vote(tonight: Evening, beats: [Beat]) -> Vote? {
  last = try beats.last()
  vote_cast(tonight, beats.size - 1, last.words()) else last_vote(tonight, beats[..beats.size - 1])
}

pub spec fn was_answered(tonight: Evening, relative: Relative, beats: [Beat]) -> Bool {
  claim result
    == any minute, beat in beats { is_well_aimed(tonight, relative, minute, beat.words()) }

  last = beats.last() else return false
  is_well_aimed(tonight, relative, beats.size - 1, last.words())
    or was_answered(tonight, relative, beats[..beats.size - 1])
}

pub spec fn was_promised(tonight: Evening, wish: Wish, beats: [Beat]) -> Bool {
  claim result
    == any minute, beat in beats { is_well_promised(tonight, wish, minute, beat.words()) }

  last = beats.last() else return false
  is_well_promised(tonight, wish, beats.size - 1, last.words())
    or was_promised(tonight, wish, beats[..beats.size - 1])
}

pub spec fn is_marked_truly(tonight: Evening, beats: [Beat]) -> Bool {
  every minute, beat in beats {
    every relative: Relative {
      (beat.mends() == relative)
        == (is_well_aimed(tonight, relative, minute, beat.words())
          and not was_answered(tonight, relative, beats[..minute]))
    }
      and every wish: Wish {
        (beat.brings_round_for() == wish)
          == (is_well_promised(tonight, wish, minute, beat.words())
            and not was_promised(tonight, wish, beats[..minute]))
      }
  }
}

// The call begins, on Mars, as the kitchen's first words arrive.
pub fn Call.new(take tonight: Evening) -> Call {
  var call = Call { said: [], beats: [], kitchen: Kitchen(tonight) }
  for _ in 0..delay { call.pass_minute(none) }
  call
}

pub fn Call.now(self) -> Size { @said.size }

// Kit spends a minute, and may say something as it begins.
pub fn Call.pass_minute(edit self, spoken: Words?) {
  claim @said == old @said + [spoken]

  minute = @now()
  arriving: Words? = if minute >= delay { @said[minute - delay] } else { none }
  @beats.push(@kitchen.live(minute, arriving))
  @said.push(spoken)
}

// How many of the kitchen's minutes have reached Mars by the minute `now`. They're numbered from 0,
// and the one that's exactly twenty minutes old is among them, which is why this adds one.
pub spec fn minutes_heard(now: Int) -> Int { max(now - 20 + 1, 0) }

// The kitchen's minutes that have reached Mars, from five o'clock on. Until the call ends, all news
// of the kitchen comes through here.
pub fn Call.heard_so_far(self) -> [Beat] {
  claim result == @beats[..minutes_heard(@said.size)]

  @beats[..max(@now() - delay + 1, 0)]
}

// What happened in this minute in the kitchen, or none if the news hasn't reached Mars.
pub fn Call.heard(self, minute: Size) -> Beat? {
  claim result == if minute + 20 <= @said.size { some(@beats[minute]) } else { none }

  @heard_so_far().get(minute)
}

// The wishes that have reached Mars, in order, and as often as each was named.
pub fn Call.wishes_heard(self) -> List<Wish> {
  claim every wish: Wish {
    result.has(wish) == any minute in 0..minutes_heard(@said.size) { @beats[minute].wish() == wish }
  }

  @heard_so_far().filter_map(beat => beat.wish())
}

// Where Kit stands with this relative, going only by what has reached Mars.
pub fn Call.standing_with(self, relative: Relative) -> Standing {
  claim result == standing.of(@kitchen.tonight, relative, @beats[..minutes_heard(@said.size)])

  standing.of(@kitchen.tonight, relative, @heard_so_far())
}

// The whole evening, once there's nothing left to hide.
pub data Record { said: List<Words?>, beats: List<Beat>, kitchen: Kitchen }

// Words that are on their way still land after the call is over.
pub fn Call.hang_up(self) -> Record {
  // Nobody sees the kitchen's side before ten o'clock.
  proved require @said.size >= 300
  require @now() >= call_ends

  claim result.said == @said
  claim result.beats.size == result.said.size + 20
  claim result.beats.starts_with(@beats) and result.kitchen.tonight == @kitchen.tonight
  claim every minute in 0..20 { result.beats[minute].words() is none }
  claim every minute, spoken in result.said { result.beats[minute + 20].words() == spoken }
  claim remembers(result.kitchen, result.beats)
  claim is_marked_truly(result.kitchen.tonight, result.beats)

  var rest = Call { said: @said, beats: @beats, kitchen: @kitchen }
  for waited in 0..delay {
    invariant rest.said.size == @said.size + waited and rest.said[..@said.size] == @said

    rest.pass_minute(none)
  }

  Record { said: @said, beats: rest.beats, kitchen: rest.kitchen }
}

// Nobody reacts to words that haven't reached them. If two calls differ only in words that are
// still on their way, or are being said now, their kitchens do just the same in the next minute.
pub fn words_in_flight_change_nothing(
  take one: Call,
  take other: Call,
  one_says: Words?,
  other_says: Words?,
) -> ProofOnly<Bool> {
  proved require identical(one.kitchen, other.kitchen) and one.said.size == other.said.size
  proved require every minute in 0..minutes_heard(one.said.size) {
    one.said[minute] == other.said[minute]
  }

  claim result

  var first = one, second = other
  first.pass_minute(one_says)
  second.pass_minute(other_says)
  proof_only(identical(first.kitchen, second.kitchen) and first.beats.last() == second.beats.last())
}
