// Sets out the call on a page.
import ./call { Record }
import ./kitchen { Beat }
import ./lines { Line }
import ./minutes { delay, on_clock }
import ./page { Page }

fn add_line(edit page: Page, minute: Size, line: Line) {
  page.add("  {on_clock(minute)}  ", line.text())
}

// Kit's words have an arrow in the margin, so that they're easy to find.
fn add_words(edit page: Page, minute: Size, text: Str) {
  page.add("> {on_clock(minute)}  ", Line { speaker: :kit, words: text }.text())
}

// A minute as it was in the kitchen, with Kit's words where they landed.
pub fn add_beat(edit page: Page, minute: Size, beat: Beat) {
  for line in beat.talk { add_line(edit page, minute, line) }
  arrival = beat.arrival else return
  add_words(edit page, minute, arrival.heard_as)
  for line in arrival.reply { add_line(edit page, minute, line) }
}

// By Kit's clock. Each remark follows what it was meant to answer, and comes back later as an echo.
pub fn add_as_you_heard(edit page: Page, record: Record) {
  for minute in delay..=record.said.size {
    beat = record.beats[minute - delay]
    for line in beat.talk { add_line(edit page, minute, line) }
    if beat.arrival is some(arrival) {
      add_line(edit page, minute, lines.room("Your voice, long after: \"{arrival.heard_as}\""))
      for line in arrival.reply { add_line(edit page, minute, line) }
    }

    if record.said.get(minute) is some(some(spoken)) { add_words(edit page, minute, spoken.text()) }
  }
}

// By the kitchen's clock, and including what landed too late for Kit to hear about.
pub fn add_as_they_heard(edit page: Page, record: Record) {
  for minute, beat in record.beats { add_beat(edit page, minute, beat) }
}
