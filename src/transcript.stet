// Sets out the call on a page.
import ./call { Record }
import ./kitchen { Beat }
import ./lines { Line }
import ./minutes { delay, on_clock }
import ./page { Page, Paragraph }

fn timed(minute: Size, line: Line) -> Paragraph {
  Paragraph { margin: "  {on_clock(minute)}  ", text: line.text() }
}

// Kit's words have an arrow in the margin, so that they're easy to find.
fn timed_words(minute: Size, text: Str) -> Paragraph {
  Paragraph { margin: "> {on_clock(minute)}  ", text: Line { speaker: :kit, words: text }.text() }
}

// Kit's words as they come back to Mars, forty minutes on.
fn echo(minute: Size, text: Str) -> Paragraph {
  timed(minute, lines.room("Your voice, long after: \"{text}\""))
}

fn add_lines(edit page: Page, minute: Size, spoken: [Line]) {
  claim page.paragraphs.starts_with(old page.paragraphs)
  claim has_lines(page.paragraphs, minute, spoken)

  for line in spoken { page.paragraphs.push(timed(minute, line)) }
}

spec fn has_lines(page: [Paragraph], minute: Size, spoken: [Line]) -> Bool {
  every line in spoken { page.has(timed(minute, line)) }
}

// A minute as it was in the kitchen, with Kit's words where they landed.
pub fn add_beat(edit page: Page, minute: Size, beat: Beat) {
  claim page.paragraphs.starts_with(old page.paragraphs)
  claim shows(page.paragraphs, minute, beat)

  add_lines(edit page, minute, beat.talk)
  arrival = beat.arrival else return
  page.paragraphs.push(timed_words(minute, arrival.heard_as))
  add_lines(edit page, minute, arrival.reply)
}

// Whether the page has all of this minute in the kitchen: its talk, Kit's words and the reply.
pub spec fn shows(page: [Paragraph], minute: Size, beat: Beat) -> Bool {
  has_lines(page, minute, beat.talk)
    and if beat.arrival is some(arrival) {
      page.has(timed_words(minute, arrival.heard_as)) and has_lines(page, minute, arrival.reply)
    }
}

// By Kit's clock. Each remark follows what it was meant to answer, and comes back later as an echo.
pub fn add_as_you_heard(edit page: Page, record: Record) {
  require record.beats.size >= record.said.size
  claim page.paragraphs.starts_with(old page.paragraphs)
  claim every minute in 20..=record.said.size { shows_on_mars(page.paragraphs, minute, record) }

  for minute in delay..=record.said.size { add_minute_on_mars(edit page, minute, record) }
}

fn add_minute_on_mars(edit page: Page, minute: Size, record: Record) {
  require delay <= minute < record.beats.size + delay
  claim page.paragraphs.starts_with(old page.paragraphs)
  claim shows_on_mars(page.paragraphs, minute, record)

  beat = record.beats[minute - delay]
  add_lines(edit page, minute, beat.talk)
  if beat.arrival is some(arrival) {
    page.paragraphs.push(echo(minute, arrival.heard_as))
    add_lines(edit page, minute, arrival.reply)
  }

  if record.said.get(minute) is some(some(spoken)) {
    page.paragraphs.push(timed_words(minute, spoken.text()))
  }
}

// Whether the page has all that Kit heard and said in this minute.
pub spec fn shows_on_mars(page: [Paragraph], minute: Size, record: Record) -> Bool {
  beat = record.beats.get(minute - 20) else return false
  has_lines(page, minute, beat.talk)
    and if beat.arrival is some(arrival) {
      page.has(echo(minute, arrival.heard_as)) and has_lines(page, minute, arrival.reply)
    }
    and if record.said.get(minute) is some(some(spoken)) {
      page.has(timed_words(minute, spoken.text()))
    }
}

// By the kitchen's clock, and including what landed too late for Kit to hear about.
pub fn add_as_they_heard(edit page: Page, record: Record) {
  claim page.paragraphs.starts_with(old page.paragraphs)
  claim every minute, beat in record.beats { shows(page.paragraphs, minute, beat) }

  for minute, beat in record.beats { add_beat(edit page, minute, beat) }
}
