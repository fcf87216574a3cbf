// What the game prints, before it's wrapped to fit a terminal.
import unicode/wrapping

const width = 78

// The margin, such as a time, stands to the left of the paragraph's first row.
pub data Paragraph { margin: Text, text: Text }

pub data Page { paragraphs: List<Paragraph> = [] }

pub fn Page.add(edit self, margin: Str, text: Str) { @paragraphs.push(Paragraph { margin, text }) }

// Leaves a blank line, unless there's one already or the page is empty.
pub fn Page.gap(edit self) {
  if @paragraphs.last() is some(last) and not last.text.is_empty() { @add("", "") }
}

// Adds a paragraph that stands apart from those around it.
pub fn Page.tell(edit self, text: Str) {
  @gap()
  @add("", text)
  @gap()
}

pub fn Page.tell_each(edit self, texts: [Text]) {
  claim @paragraphs.starts_with(old @paragraphs)
  claim every text in texts { @paragraphs.has(Paragraph { margin: "", text }) }

  for text in texts { @tell(text) }
}

pub fn Page.text(self) -> Text {
  var text = ""
  for paragraph in @paragraphs {
    if paragraph.text.is_empty() {
      text.add("\n")
      continue
    }

    indent = " ".repeat(paragraph.margin.size)
    room = F64(width - paragraph.margin.size)
    for index, row in wrapping.at_spaces(paragraph.text, room, word => F64(word.char_count())) {
      text.add("{if index == 0 { paragraph.margin } else { indent }}{row}\n")
    }
  }

  text
}

test "a long paragraph hangs from its margin, and gaps don't pile up" {
  var page = Page {}
  page.tell("Peas.")
  page.gap()
  page.add("17:00  ", "mustard ".repeat(10))
  expect page.text() == "Peas.\n\n17:00  {"mustard ".repeat(8)}mustard\n       mustard\n"
}

test "wrapping loses no word, and keeps their order" (paragraphs: List<List<u8>>) {
  var page = Page {}, expected = List<Text>()
  for lengths in paragraphs {
    words = lengths.map(length => "{"é".repeat(Int(length) % 90)}{length}")
    if words.is_empty() {
      page.gap()
      continue
    }

    page.add("17:00  ", words.join(" "))
    expected.push("17:00")
    expected.extend(words)
  }

  expect page.text().words().map(word => copy word) == expected
}
