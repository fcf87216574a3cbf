// Kit's notes, which gather the clues that have turned up so far and nothing else.
import ./call { Call }
import ./family { Relative }
import ./habitat { Habitat }
import ./lines { Line }
import ./minutes { delay, on_clock }
import ./page { Page }
import ./standing { Standing }
import ./story/habits
import ./story/rooms
import ./story/talk
import ./story/wishing
import ./words { wording }

pub fn add(edit page: Page, call: Call, home: Habitat) {
  heard = talk_heard(call)
  for relative in Relative.all {
    page.gap()
    page.add("", relative.title.upper_ascii())
    page.add("  Now:    ", describe(call.standing_with(relative)))
    for (_, line) in heard {
      if is_complaint(line, relative) { page.add("  Said:   ", "\"{line.words}\"") }
    }

    if call.wishes_heard().first_where(wish => wish.holder == relative) is some(wish) {
      page.add("  Wish:   ", "\"{wishing.wish_line(wish).words}\"")
      if home.provided_for.has(wish) {
        promise = wish.promise
        page.add("  Found:  ", "SAY {promise.name.upper_ascii()}: \"{wording(promise)}\"")
      }
    }

    if not home.cards().has(relative) {
      page.add("  Card:   ", "Dad timed everybody. His card must be in one of the parcels.")
      continue
    }

    page.add("  Card:   ", rooms.card(relative))
    signs = heard.filter(((_, line)) => line.words == habits.first_sign(relative))
    times = signs.map(((minute, _)) => on_clock(minute)).join(", ")
    page.add("  Began:  ", if signs.is_empty() { "Not that you've heard, yet." } else { times })
  }

  page.gap()
  for minute, spoken in call.said {
    if spoken is some(words) and minute + delay > call.now() {
      page.add("On its way, to land at {on_clock(minute + delay)}: ", "\"{words.text()}\"")
    }
  }
}

fn describe(where_you_stand: Standing) -> Text {
  match where_you_stand {
    :not_made_up => "Not made up yet."
    :past_mending => "Past mending tonight."
    :made_up(at) => "Made up at {on_clock(at)}."
    :came_round(made_up_at, at) =>
      "Made up at {on_clock(made_up_at)}, and came round at {on_clock(at)}."
  }
}

// The family's own talk that has reached Mars, as each line with its minute.
fn talk_heard(call: Call) -> List<(Size, Line)> {
  var heard = List<(Size, Line)>()
  for minute, beat in call.heard_so_far() {
    for line in beat.talk { heard.push((minute, line)) }
  }

  heard
}

fn is_complaint(line: Line, relative: Relative) -> Bool {
  family.Grievance.all.any(grievance => {
    grievance.holder == relative and line == talk.complaint(grievance)
  })
}
