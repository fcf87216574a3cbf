import ./family { Grievance }
import ./playing { answer_to }
import ./words { Saying }

// An evening with no word from Mars, as each line with its minute.
fn left_alone(number: evening.Number) -> List<(Int, Line)> {
  var kitchen = Kitchen(Evening(number)), heard = List<(Int, Line)>()
  for minute in 0..=evening.lights_out {
    for line in kitchen.live(minute, none).talk { heard.push((minute, line)) }
  }

  heard
}

fn minutes_of(heard: [(Int, Line)], phrase: Str) -> List<Int> {
  heard.filter(((_, line)) => line.words.contains(phrase)).map(((minute, _)) => minute)
}

test "each habit takes the same time, every time" (number: evening.Number) {
  heard = left_alone(number)
  for (sign, moment, gap) in [
    ("pea pods into the sink", "to shell the peas", 45),
    ("drops his lead", "takes Bishop for a walk", 30),
    ("takes Bishop for a walk", "dry Bishop's paws", 20),
    ("puts the kettle on", "kettle boils", 45),
    ("kettle boils", "cup of tea", 3),
  ] {
    expect minutes_of(heard, sign).size == 3
    expect minutes_of(heard, sign).map(minute => minute + gap) == minutes_of(heard, moment)
  }
}

test "Davy says nothing while he's out" (number: evening.Number) {
  var is_out = false
  for (_, line) in left_alone(number) {
    if line.words.contains("takes Bishop for a walk") { is_out = true }
    if line.words.contains("Davy is back") { is_out = false }
    expect not (is_out and line.speaker is :davy)
  }
}

test "somebody brings up each subject in its first minute" (number: evening.Number) {
  heard = left_alone(number)
  for scene in Evening(number).scenes {
    expect heard.any(((minute, line)) => minute == scene.start and line.speaker is not :room)
  }
}

fn Kitchen.answer(edit self, minute: Size, said: Words) -> Text {
  arrival = @live(minute, said).arrival else panic("the words were lost")
  arrival.reply.map(line => line.text()).join("\n")
}

test "the mustard is kept, because it was Dad's" (number: evening.Number) {
  var kitchen = Kitchen(Evening(number))
  expect kitchen.answer(40, :saying(:keep)).contains("mustard is lifted onto the mantelpiece")
  expect kitchen.answer(41, :own("keep it!")) == "Pip: Kit's still going on about the mustard."
  expect kitchen.answer(42, :own("Nice weather")).contains("that was about the mustard")
  expect kitchen.happy_accidents == [Trifle.mustard]
}

test "the same words get a different reply on each trifle" {
  gist = each(Gist.all)
  expect Set.of(Trifle.all.map(trifle => replies.on_trifle(trifle, gist))).size == Trifle.all.size
}

test "words are taken as a reply to the last thing said" (number: evening.Number, saying: Saying) {
  var kitchen = Kitchen(Evening(number)), last_said = ""
  for minute in 0..evening.lights_out {
    for line in kitchen.live(minute, none).talk {
      if line.speaker is not :room { last_said = line.words }
    }

    if kitchen.tonight.is_whistling(minute) { continue }
    var listener = copy kitchen
    reply = listener.answer(minute, :saying(saying))
    for trifle in Trifle.all {
      was_the_subject = talk.about_trifle(trifle).any(line => line.words == last_said)
      expect reply.contains(replies.on_trifle(trifle, saying.gist).words) == was_the_subject
    }

    if kitchen.tonight.is_davy_out(minute) { expect not reply.contains("Davy:") }
  }
}

test "the kettle drowns all but the last word" {
  var kitchen = Kitchen(Evening(1))
  boils = minutes_of(left_alone(1), "kettle boils")[0]
  for minute in boils..boils + 3 {
    expect kitchen.live(minute, :saying(:keep)).arrival?.heard_as == "...eeeeeeEEEEEE... Dad's."
  }

  expect kitchen.live(boils + 3, :saying(:keep)).arrival?.heard_as == "Keep it, it was Dad's."
}

test "only the dog hears what lands after bedtime" {
  var kitchen = Kitchen(Evening(1))
  expect kitchen.answer(280, :saying(:sorry)).contains("Bishop hears you")
}

// A relative, and the line that begins their quiet moment.
fn each_quiet_sign() -> (Relative, Text) {
  each(
    (Relative.mum, "to shell the peas"),
    (Relative.davy, "dry Bishop's paws"),
    (Relative.ros, "cup of tea"),
  )
}

test "the right words mend a quarrel in the ten quiet minutes, and at no other time" {
  (relative, sign) = each_quiet_sign()
  starts = minutes_of(left_alone(3), sign)
  for minute in 0..320 {
    var kitchen = Kitchen(Evening(3))
    _ = kitchen.live(minute, :saying(answer_to(kitchen.tonight, relative)))
    is_quiet = starts.any(start => start <= minute < start + 10)
    expect kitchen.mended == if is_quiet { List.filled(1, relative) } else { [] }
  }
}

test "a plain sorry isn't enough, and nor is the answer to another evening's grievance" {
  var kitchen = Kitchen(Evening(1))
  peas = minutes_of(left_alone(1), "to shell the peas")[0]
  right = answer_to(kitchen.tonight, :mum)
  for saying in Saying.all.filter(other => other != right) {
    _ = kitchen.live(peas, :saying(saying))
  }

  expect kitchen.mended.is_empty()
  expect kitchen.answer(peas + 1, :saying(right)).starts_with("(The peas stop.)")
  expect kitchen.answer(peas + 2, :saying(right)).contains("I've got it safe")
  expect kitchen.mended == [Relative.mum]
}

test "each grievance has a mending of its own, and isn't confessed again afterwards" {
  (grievance, saying, forgiveness) = each(
    (Grievance.funeral, Saying.letter, "He said his goodbye twenty minutes early"),
    (Grievance.goodbye, Saying.tin, "I heard you on the stairs"),
    (Grievance.hospital, Saying.stubs, "It wasn't only driving."),
    (Grievance.stopwatch, Saying.stopwatch, "Keep it wound."),
    (Grievance.birthplace, Saying.rubbing, "I want the door frame"),
    (Grievance.beans, Saying.label, "My bean. On Mars."),
  )

  tonight = [1, 2, 3, 4, 5, 6, 7, 8]
      .map(number => Evening(number))
      .first_where(other => other.grievances.has(grievance))
    else panic("nobody holds it")

  var kitchen = Kitchen(tonight)
  for scene in tonight.scenes {
    :quiet(who, round) = scene.subject else continue
    if who != grievance.holder { continue }
    heard = kitchen.live(scene.start, none).talk
    expect heard.has(habits.confession(grievance, round)) == (round == 0)
    expect heard.has(peace.contentment(who, round)) == (round > 0)
    expect kitchen.answer(scene.start + 1, :saying(saying)).contains(forgiveness) == (round == 0)
  }
}

test "in a quiet moment, it's that relative who answers" {
  relative = each(Relative.all)
  expect peace.reassurance(relative).speaker.name == relative.name
  expect wishing.not_yet(relative).speaker.name == relative.name
  expect wishes.open_to(relative).all(wish => wishing.wish_line(wish).speaker.name == relative.name)
  expect replies.in_quiet(relative, none).speaker.name == relative.name
  for gist in Gist.all {
    expect replies.in_quiet(relative, gist).speaker.name == relative.name
  }
}

test "only what lands on the house is a vote, and the last one counts" {
  var kitchen = Kitchen(Evening(1))
  _ = kitchen.live(40, :saying(:keep))
  expect kitchen.vote is none
  expect kitchen.answer(270, :saying(:keep)).contains("KIT: KEEP")
  expect kitchen.answer(271, :saying(:sell)).contains("KIT: SELL")
  expect not kitchen.answer(272, :own("don't sell")).contains("KIT:") and kitchen.vote == :sell
  expect kitchen.answer(273, :saying(:keep)).contains("KIT: KEEP")
  _ = kitchen.live(279, :saying(:miss))
  expect kitchen.live(280, :saying(:sell)).talk[0].words.starts_with("Kit says keep")
  expect kitchen.vote == :keep
}

test "a vote counts in every talk about the house, unless the kettle drowns it" {
  (said, vote, tally) = each(
    (Words.saying(:keep), Vote.keep, "KIT: KEEP"),
    (Words.saying(:sell), Vote.sell, "KIT: SELL"),
  )

  // On this evening, the kettle boils during a talk about the house.
  tonight = Evening(3)
  heard = left_alone(3)
  whistles = minutes_of(heard, "kettle boils")
  var talks_voted_in = Set<Subject>(), drowned_votes = 0
  for scene in tonight.scenes {
    for minute in scene.start..scene.end {
      var kitchen = Kitchen(tonight)
      reply = kitchen.answer(minute, said)
      is_drowned = whistles.any(start => start <= minute < start + 3)
      counts = scene.subject is :house(_) and not is_drowned
      expect kitchen.vote == if counts { some(vote) } else { none }
      expect reply.contains(tally) == counts
      if counts { talks_voted_in.add(scene.subject) }
      if scene.subject is :house(_) and is_drowned { drowned_votes += 1 }
    }
  }

  expect talks_voted_in.size == 5 and drowned_votes > 0
}

test "in every talk about the house, your own words for keep or sell get a request for a plain one" {
  said = Words.own(each("Please don't sell", "Let it go", "Sorry, why not sell it?"))
  earlier = each(Saying.keep, Saying.sell, Saying.miss)
  tonight = Evening(3)
  for scene in tonight.scenes.filter(scene => scene.subject is :house(_)) {
    var kitchen = Kitchen(tonight)
    _ = kitchen.live(scene.start, :saying(earlier))
    before = copy kitchen
    for minute in scene.start + 1..scene.end {
      expected = if tonight.is_whistling(minute) { "SPEAK UP" } else { "a plain keep or sell?" }
      expect kitchen.answer(minute, said).contains(expected)
      expect kitchen == before
    }
  }
}

// The subject of a line that somebody speaks, looked up in the scripts and not in the timetable.
fn subjects_by_line(tonight: Evening) -> Map<Text, Subject> {
  var subjects = Map<Text, Subject>()
  for topic in evening.HouseTalk.all {
    for line in talk.about_house(topic, tonight, []) { subjects[line.words] = :house(topic) }
  }

  for trifle in Trifle.all {
    for line in talk.about_trifle(trifle) { subjects[line.words] = :trifle(trifle) }
  }

  for grievance in tonight.grievances {
    for round in 0..3 {
      subjects[habits.confession(grievance, round).words] = :quiet(grievance.holder, round)
    }
  }

  subjects
}

// What somebody who was only listening would say is going on.
data Ear {
  subject: Subject? = none,
  quiet: Set<Relative> = Set(),
  is_whistling: Bool = false,
  is_davy_out: Bool = false,
}

fn Ear.hear(edit self, line: Line, subjects: Map<Text, Subject>) {
  if line.speaker is not :room {
    @subject = subjects.get(line.words)
    return
  }

  for (relative, begins, ends) in [
    (Relative.mum, "to shell the peas", "The last pod"),
    (Relative.davy, "dry Bishop's paws", "hangs up the dog's towel"),
    (Relative.ros, "cup of tea", "rinses her cup"),
  ] {
    if line.words.contains(begins) { @quiet.add(relative) }
    if line.words.contains(ends) { @quiet.retain(other => other != relative) }
  }

  if line.words.contains("kettle boils") { @is_whistling = true }
  if line.words.contains("kettle stops") { @is_whistling = false }
  if line.words.contains("takes Bishop for a walk") { @is_davy_out = true }
  if line.words.contains("Davy is back") { @is_davy_out = false }
}

// The claims go by the timetable, and the player goes by what's said. This ties the two together.
test "in every minute of every evening, the timetable agrees with what can be heard" {
  set_time_limit(300s)
  for number in 1..=evening.count {
    tonight = Evening(number)
    subjects = subjects_by_line(tonight)
    var kitchen = Kitchen(tonight), ear = Ear {}
    for minute in 0..320 {
      for line in kitchen.live(minute, none).talk { ear.hear(line, subjects) }

      subject = tonight.scene_at(minute)?.subject
      timetabled = Ear {
        subject,
        quiet: if subject is some(:quiet(relative, _)) { Set.of([relative]) } else { Set() },
        is_whistling: tonight.is_whistling(minute),
        is_davy_out: tonight.is_davy_out(minute),
      }

      expect (number, minute, ear) == (number, minute, timetabled)
    }
  }
}

// The sayings are "Keep it, it was Dad's" and "Let it go. It's done its job".
test "no reply picks up the rest of a saying, when you only asked to keep or sell" (
  number: evening.Number,
) {
  said = Words.own(each("Keep the house", "Don't sell", "Sell it", "Let it go"))
  tonight = Evening(number)
  for scene in tonight.scenes {
    reply = Kitchen(tonight).answer(scene.start, said).lower_ascii()
    for giveaway in ["it was!", "it was not", "dad", "your father", "his? ", "he did talk", "job"] {
      expect (reply, reply.contains(giveaway)) == (reply, false)
    }
  }
}

test "a wish is named only to that relative's question, in their ten quiet minutes, once mended" {
  (relative, sign) = each_quiet_sign()
  (asked, is_mended) = (each(Relative.all), each(true, false))
  starts = minutes_of(left_alone(3), sign)
  var before = Kitchen(Evening(3))
  if is_mended {
    _ = before.live(starts[0], :saying(answer_to(before.tonight, relative)))
  }

  wish = before.tonight.wish_of(relative)
  for minute in 0..320 {
    var kitchen = copy before
    reply = kitchen.answer(minute, :saying(question_for(asked)))
    is_theirs = asked == relative and starts.any(start => start <= minute < start + 10)
    expect reply.contains(wishing.wish_line(wish).words) == (is_theirs and is_mended)
    expect (reply == wishing.not_yet(relative).text()) == (is_theirs and not is_mended)
    expect kitchen.mended == before.mended and kitchen.vote is none
  }
}

// This goes by what can be heard, and not by the timetable.
test "a promise brings its relative round in just the minutes that help says, and does no more" {
  (number, wish) = (each(1..=20), each(Wish.all))
  subjects = subjects_by_line(Evening(number))
  var kitchen = Kitchen(Evening(number)), ear = Ear {}
  for minute in 0..320 {
    var listener = copy kitchen
    for line in kitchen.live(minute, none).talk { ear.hear(line, subjects) }

    reply = listener.answer(minute, :saying(wish.promise))
    is_on_house = ear.subject is some(:house(_))
    is_in = wish.holder != :davy or not ear.is_davy_out
    counts = not ear.is_whistling
      and (ear.quiet.has(wish.holder) or (is_on_house and minute < 270 and is_in))

    for relative in Relative.all {
      expect listener.come_round().has(relative) == (counts and relative == wish.holder)
    }

    expect reply.contains("{wish.holder.title} has come round.") == counts
    expect reply.contains("too late for promises") == (270 <= minute < 280)
    expect listener.mended.is_empty() and listener.vote is none
    if ear.is_davy_out { expect not reply.contains("Davy:") }
  }
}

test "whoever has come round stays round, and isn't brought round twice" (
  remarks: List<(evening.Minute, Words)>,
) {
  wish = each(Wish.all)
  var kitchen = Kitchen(Evening(1))
  expect kitchen.answer(122, :saying(wish.promise)).lower_ascii().starts_with(wish.holder.name)
  expect kitchen.answer(123, :saying(wish.promise)) == peace.reassurance(wish.holder).text()
  for (minute, said) in remarks { _ = kitchen.live(minute, said) }
  expect kitchen.brought_round_for.count(other => other == wish) == 1
}
