// Sets out the call on a page.
import ./kitchen { Beat }
import ./lines { Line }
import ./minutes
import ./page { Page }

fn add_line(edit page: Page, minute: Size, line: Line) {
  page.add("  {minutes.on_clock(minute)}  ", line.text())
}

// Kit's words have an arrow in the margin, so that they're easy to find.
fn add_words(edit page: Page, minute: Size, text: Str) {
  page.add("> {minutes.on_clock(minute)}  ", Line { speaker: :kit, words: text }.text())
}

// A minute as it was in the kitchen, with Kit's words where they landed.
pub fn add_beat(edit page: Page, minute: Size, beat: Beat) {
  for line in beat.talk { add_line(edit page, minute, line) }
  arrival = beat.arrival else return
  add_words(edit page, minute, arrival.heard_as)
  for line in arrival.reply { add_line(edit page, minute, line) }
}
