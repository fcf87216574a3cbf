// One evening from Kit's side: each command, what it costs in minutes, and what's heard meanwhile.
import ./call { Call, Record, call_ends, minutes_heard }
import ./command { Command }
import ./evening { Evening }
import ./family { Relative }
import ./habitat { Chore, Habitat, Room }
import ./minutes { delay, on_clock }
import ./notebook
import ./page { Page, Paragraph }
import ./remarks { is_wordless, understand }
import ./standing { is_borne_out }
import ./story/epilogue
import ./story/telling
import ./transcript
import ./wishes { Wish }
import ./words { Saying, Words, question_for, tries_per_saying, wording }

const million_km_per_minute = 18

pub type Game { call: Call, home: Habitat, has_quit: Bool = false }
  // You play from 17:20 to 22:00.
  claim 20 <= @call.said.size <= 300

  // A limited saying is never sent more than three times.
  claim every saying: Saying { is_unlimited(saying) or times_said(@call.said, saying) <= 3 }

spec fn is_unlimited(saying: Saying) -> Bool { saying is :keep | :sell | :sorry | :miss | :drawing }

spec fn times_said(said: [Words?], saying: Saying) -> Int {
  said.count(spoken => spoken == :saying(saying))
}

pub fn Game.start(number: evening.Number) -> (Game, Page) {
  claim result.0.home.provided_for.is_empty()

  game = Game { call: Call(Evening(number)), home: Habitat() }
  var page = Page {}
  telling.add_introduction(edit page, number)
  game.home.look(edit page)
  game.add_sayings(edit page)
  page.tell("Your earpiece clicks.")
  game.add_news(edit page)
  game.add_prompt(edit page)
  (game, page)
}

pub fn Game.is_over(self) -> Bool { @has_quit or @call.now() >= call_ends }

pub fn Game.play(edit self, command: Command) -> Page {
  require not @is_over()

  // A command can't start a second call, and listen ahead on that.
  claim never uses Call.new

  // No command takes anything back.
  claim @call.said.starts_with(old @call.said)

  // Nor does any lose a keepsake, or leave the game unasked.
  claim @home.found.starts_with(old @home.found)
  claim @has_quit == (command is :quit)

  // A promise is gained exactly by searching the right room, once its wish has reached Mars.
  claim if command is :search(named) {
    finds(named, old @call, @call, old @home, @home)
  } else {
    @home.provided_for == old @home.provided_for
  }

  // Waits and chores run the call's clock, and with it the kitchen, for as long as they take.
  claim if command is :wait(length) { has_run_for(old @call, @call, length) }
  claim if command is :chore(chore) and (old @home).refusal(chore) is none {
    has_run_for(old @call, @call, habitat.minutes_for(chore))
  }

  claim if command is :search(named) {
    has_run_for(old @call, @call, if may_search(named, old @call, old @home) { 6 } else { 0 })
  }

  claim if command is :wait_until(minute) {
    has_run_for(old @call, @call, max(minute - old @call.now(), 0))
  }

  claim if command is :sleep { @call.now() == 300 }
  claim if command is :listen { @call.now() > old @call.now() }

  // Looking, notes and refused chores take no time.
  claim if is_free(command, old @home) { @call.said == old @call.said }

  // Reading the notes changes nothing on either planet.
  claim if command is :notes { identical(self, old self) }

  // What the player says is sent once, at once, and takes a minute, unless it's refused.
  claim if command is :say(typed) { sends_typed(typed, old @home, old @call.said, @call.said) }
  claim if command is :ask(relative) {
    sends(:saying(question_for(relative)), old @home, old @call.said, @call.said)
  }

  // Whenever a limited saying is sent, the page says truly how many tries are left.
  claim if command is :say(_) | :ask(_) {
    shows_tries_left(result.paragraphs, @call.said, old @call.now())
  }

  // Nothing is sent unless the player says or asks it.
  claim if command is not :say(_) | :ask(_) { is_silent_since(old @call, @call) }

  // Unless you sleep through it, the page has everything that reached Mars meanwhile.
  claim if command is not :sleep { shows_news(result.paragraphs, @call, old @call.now()) }

  // The page that reaches ten o'clock has the ending.
  claim if @call.now() == 300 {
    shows_ending(result.paragraphs, @call.hang_up(), @home.tendings)
  }

  var page = Page {}
  match command {
    :look => @home.look(edit page)
    :examine(name) => page.tell(@home.examine(name))
    :chore(chore) => @work(chore, edit page)
    :search(named) => @search(named, edit page)
    :notes => notebook.add(edit page, @call, @home)
    :list_sayings => @add_sayings(edit page)
    :say(typed) => @say(typed, edit page)
    :list_questions => @add_questions(edit page)
    :ask(relative) => @send(:saying(question_for(relative)), edit page)
    :recall => page.tell(@why_no_recall())
    :listen => while page.paragraphs.is_empty() and not @is_over() {
      invariant is_silent_since(old @call, @call)
      invariant page.paragraphs.is_empty() or @call.now() > old @call.now()
      invariant shows_news(page.paragraphs, @call, old @call.now())

      @spend(1, edit page)
    }
    :wait(length) => @spend(length, edit page)
    :wait_until(minute) if minute > @call.now() => @spend(minute - @call.now(), edit page)
    :wait_until(_) => page.tell("It's {on_clock(@call.now())} already.")
    :sleep => {
      page.tell("You doze with the earpiece in, and the evening washes over you.")
      while not @is_over() { @call.pass_minute(none) }
    }
    :help => telling.add_help(edit page)
    :quit => {
      @has_quit = true
      page.tell("You take out the earpiece. In the kitchen, the evening goes on without you.")
    }
    :unclear(advice) => page.tell(advice)
  }

  prove if command is not :sleep { shows_news(page.paragraphs, @call, old @call.now()) }
  if @call.now() >= call_ends { @add_ending(edit page) }
  if not @is_over() { @add_prompt(edit page) }
  page
}

spec fn has_run_for(before: Call, after: Call, length: Int) -> Bool {
  after.said.size == min(before.said.size + length, call_ends)
}

spec fn may_search(named: [Room], call: Call, home: Habitat) -> Bool {
  every room in named { room == home.room }
    and any wish in call.wishes_heard() { not home.provided_for.has(wish) }
}

spec fn finds(named: [Room], start: Call, end: Call, before: Habitat, after: Habitat) -> Bool {
  every wish: Wish {
    after.provided_for.has(wish)
      == (before.provided_for.has(wish)
        or (may_search(named, start, before)
          and end.wishes_heard().has(wish)
          and wish.room == before.room))
  }
}

spec fn is_free(command: Command, home: Habitat) -> Bool {
  match command {
    :look | :examine(_) | :notes | :list_sayings | :list_questions => true
    :recall | :help | :quit | :unclear(_) => true
    :chore(chore) => home.refusal(chore) is not none
    :say(_) | :ask(_) | :search(_) | :listen | :wait(_) | :wait_until(_) | :sleep => false
  }
}

spec fn sends_typed(typed: Str, home: Habitat, before: [Words?], after: [Words?]) -> Bool {
  if is_wordless(typed) { after == before } else { sends(understand(typed), home, before, after) }
}

spec fn sends(spoken: Words, home: Habitat, before: [Words?], after: [Words?]) -> Bool {
  is_allowed = if spoken is :saying(saying) {
    home.sayings().has(saying) and (is_unlimited(saying) or times_said(before, saying) < 3)
  } else {
    true
  }

  if is_allowed { after == before + [some(spoken)] } else { after == before }
}

spec fn shows_tries_left(page: [Paragraph], said: [Words?], minute: Int) -> Bool {
  some(some(:saying(saying))) = said.get(minute) else return true
  if is_unlimited(saying) { return true }
  match times_said(said, saying) {
    1 => page.has(Paragraph { margin: "", text: "(You have two tries left for that.)" })
    2 => page.has(Paragraph { margin: "", text: "(You have one try left for that.)" })
    3 => page.has(Paragraph { margin: "", text: "(You have no tries left for that.)" })
    else => false
  }
}

spec fn is_silent_since(before: Call, after: Call) -> Bool {
  every minute in before.said.size..after.said.size { after.said[minute] is none }
}

spec fn shows_news(page: [Paragraph], call: Call, since: Int) -> Bool {
  every minute in minutes_heard(since)..minutes_heard(call.said.size) {
    call.heard(minute) is some(beat) and transcript.shows(page, minute, beat)
  }
}

spec fn shows_ending(page: [Paragraph], record: Record, tendings: Size) -> Bool {
  every minute in 20..=300 { transcript.shows_on_mars(page, minute, record) }
    and every minute, beat in record.beats { transcript.shows(page, minute, beat) }
    and every text in epilogue.paragraphs(record.kitchen, tendings) {
      page.has(Paragraph { margin: "", text })
    }
}

fn Game.work(edit self, chore: Chore, edit page: Page) {
  claim shows_news(page.paragraphs, @call, old @call.now())

  if @home.refusal(chore) is some(reason) { return page.tell(reason) }
  @spend(habitat.minutes_for(chore), edit page)
  @home.work(chore, edit page)
}

fn Game.search(edit self, named: [Room], edit page: Page) {
  claim finds(named, old @call, @call, old @home, @home)
  claim has_run_for(old @call, @call, if may_search(named, old @call, old @home) { 6 } else { 0 })
  claim is_silent_since(old @call, @call)
  claim shows_news(page.paragraphs, @call, old @call.now())

  if named.any(room => room != @home.room) {
    return page.tell("SEARCH, by itself, searches the room that you're in.")
  }

  if not @home.has_reason_to_search(@call.wishes_heard()) {
    return page.tell("Search for what? You've heard no wish that's still to be searched for.")
  }

  @spend(habitat.search_minutes, edit page)
  @home.search(@call.wishes_heard(), edit page)
}

// Lets the minutes go by on both planets, or as many as the call has left.
fn Game.spend(edit self, length: Int, edit page: Page) {
  claim has_run_for(old @call, @call, max(length, 0))
  claim is_silent_since(old @call, @call)
  claim page.paragraphs.starts_with(old page.paragraphs)
  claim shows_news(page.paragraphs, @call, old @call.now())

  for _ in 0..min(length, call_ends - @call.now()) {
    invariant page.paragraphs.starts_with(old page.paragraphs)

    @call.pass_minute(none)
    @add_news(edit page)
  }
}

// Adds whatever is reaching Mars in this minute.
fn Game.add_news(self, edit page: Page) {
  minute = @call.now() - delay
  beat = @call.heard(minute) else panic("the kitchen is heard after the delay")
  transcript.add_beat(edit page, minute, beat)
  if beat.wish() is not none and @call.wishes_heard().size == 1 { page.tell(telling.first_wish) }
}

fn Game.add_prompt(self, edit page: Page) {
  now = @call.now()
  page.gap()
  page.add(
    "",
    "[It's {on_clock(now)}. You're hearing {on_clock(now - delay)}. "
      + "Words sent now land at {on_clock(now + delay)}.]",
  )
}

fn Game.add_ending(self, edit page: Page) {
  proved require @call.now() >= call_ends
  claim page.paragraphs.starts_with(old page.paragraphs)
  claim shows_ending(page.paragraphs, @call.hang_up(), @home.tendings)

  // The ending bears out whatever the notes said, however much of the evening had been heard.
  spec ending = @call.hang_up()
  claim every heard in 0..=ending.beats.size {
    every relative: Relative {
      is_borne_out(
        standing.of(ending.kitchen.tonight, relative, ending.beats[..heard]),
        relative,
        ending.kitchen,
      )
    }
  }

  record = @call.hang_up()
  prove every saying: Saying {
    saying.answers is none or record.beats.count(beat => beat.words() == :saying(saying)) <= 3
  } by {
    standing.lands_as_often(saying, record.said, record.beats)
  }

  proof standing.past_mending_is_final(record.kitchen.tonight, record.beats)

  page.tell("The line goes quiet. It has been quiet for twenty minutes.")
  page.tell("THE EVENING AS YOU HEARD IT")
  transcript.add_as_you_heard(edit page, record)
  page.tell("THE EVENING AS THEY HEARD IT")
  transcript.add_as_they_heard(edit page, record)
  page.tell("AFTERWARDS")
  page.tell_each(epilogue.paragraphs(record.kitchen, @home.tendings))
}

fn Game.add_sayings(self, edit page: Page) {
  page.gap()
  page.add("", "You can say anything you like. These are on the tip of your tongue:")
  for saying in @home.sayings() { @add_saying(saying, edit page) }
  page.add("", telling.how_to_vote)
}

fn Game.add_questions(self, edit page: Page) {
  page.gap()
  page.add("", "There's one question, and three people to put it to:")
  for relative in Relative.all { @add_saying(question_for(relative), edit page) }
}

fn Game.add_saying(self, saying: Saying, edit page: Page) {
  limit = if @tries_left(saying) is some(left) { " ({left} left)" } else { "" }
  page.add("  {saying.command().pad_end(16)}", "\"{wording(saying)}\"{limit}")
}

fn Game.say(edit self, typed: Str, edit page: Page) {
  require not @is_over()
  claim shows_news(page.paragraphs, @call, old @call.now())
  claim sends_typed(typed, @home, old @call.said, @call.said)
  claim shows_tries_left(page.paragraphs, @call.said, old @call.now())

  if is_wordless(typed) { @add_sayings(edit page) } else { @send(understand(typed), edit page) }
}

fn Game.send(edit self, spoken: Words, edit page: Page) {
  require not @is_over()
  claim shows_news(page.paragraphs, @call, old @call.now())
  claim sends(spoken, @home, old @call.said, @call.said)
  claim shows_tries_left(page.paragraphs, @call.said, old @call.now())

  if spoken is :saying(saying) and @refusal(saying) is some(reason) { return page.tell(reason) }
  page.tell("You say: \"{spoken.text()}\" (It will land at {on_clock(@call.now() + delay)}.)")
  if spoken.sounds_like_a_vote() {
    page.tell("(That won't count as a vote. If you meant one, SAY KEEP or SAY SELL.)")
  }

  @call.pass_minute(spoken)
  if spoken is :saying(saying) and @tries_left(saying) is some(left) {
    page.tell(telling.tries_left(left))
  }

  @add_news(edit page)
}

fn Game.refusal(self, saying: Saying) -> Text? {
  if not @home.sayings().has(saying) { return "You haven't found the words for that yet." }
  if @tries_left(saying) == 0 { return "You've said that as many times as you can mean it." }
  none
}

fn Game.tries_left(self, saying: Saying) -> Int? {
  if not saying.is_limited() { return none }
  tries_per_saying - @call.said.count(spoken => spoken == :saying(saying))
}

fn Game.why_no_recall(self) -> Text {
  sent = @call.said.find_last_where(spoken => spoken is not none)
    else return "You haven't said anything yet. It's the only way to have nothing to take back."

  age = @call.now() - sent
  if age >= delay { return "They've heard it. It's part of the family now." }
  "It's {age * million_km_per_minute} million kilometres away, and nothing can catch it up."
}
