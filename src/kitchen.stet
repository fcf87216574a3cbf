// The kitchen on Earth, which lives through the evening a minute at a time.
import ./evening { Evening, HouseTalk, Scene, Subject, Trifle }
import ./family { Relative, Vote }
import ./lines { Line }
import ./story/habits
import ./story/peace
import ./story/replies
import ./story/talk
import ./story/wishing
import ./wishes { Wish }
import ./words { Gist, Words, question_for }

pub type Kitchen {
  pub readonly tonight: Evening,
  pub readonly mended: List<Relative> = [],
  // The wishes whose promises have brought somebody round.
  pub readonly brought_round_for: List<Wish> = [],
  pub readonly vote: Vote? = none,  // The last keep or sell that Kit said about the house.
  pub readonly happy_accidents: List<Trifle> = [],
  answered: List<(Subject, Gist?)> = [],  // The family doesn't make the same reply twice.
}

// One minute in the kitchen, in order: its own talk, whatever came from Mars, and the reply to
// that.
pub data Beat { talk: List<Line>, arrival: Arrival? }

pub data Arrival {
  words: Words,
  heard_as: Text,  // As much of the words as could be made out.
  reply: List<Line>,
  wish: Wish? = none,              // The one that the reply names.
  mends: Relative? = none,         // Whose quarrel the words mend. A repeat mends none.
  brings_round_for: Wish? = none,  // Likewise, the wish whose holder they bring round.
}

pub fn Beat.words(self) -> Words? { @arrival?.words }

pub fn Beat.wish(self) -> Wish? { @arrival?.wish }

pub fn Beat.mends(self) -> Relative? { @arrival?.mends }

pub fn Beat.brings_round_for(self) -> Wish? { @arrival?.brings_round_for }

pub fn Kitchen.new(take tonight: Evening) -> Kitchen { Kitchen { tonight } }

pub fn Kitchen.is_at_peace(self) -> Bool { Relative.all.all(relative => @mended.has(relative)) }

pub fn Kitchen.come_round(self) -> List<Relative> { @brought_round_for.map(wish => wish.holder) }

// `arriving` is all that the kitchen ever learns of Mars.
pub fn Kitchen.live(edit self, minute: Size, arriving: Words?) -> Beat {
  claim result.words() == arriving
  claim @tonight == old @tonight

  // The right words at the right moment mend a quarrel, nothing else does, and it stays mended.
  claim every relative: Relative {
    @mended.has(relative)
      == ((old @mended).has(relative) or is_well_aimed(@tonight, relative, minute, arriving))
  }

  // A relative names their wish if they're asked in their quiet moment, once their quarrel is
  // mended. No other minute counts as naming one, and the reply is that very wish.
  claim result.wish() == wish_earned(old self, minute, arriving)
  claim if result.arrival is some(arrival) and arrival.wish is some(wish) {
    arrival.reply == [wishing.wish_line(wish)]
  }

  // A promise at the right moment brings its relative round, nothing else does, and they stay
  // round.
  claim every wish: Wish {
    @brought_round_for.has(wish)
      == ((old @brought_round_for).has(wish) or is_well_promised(@tonight, wish, minute, arriving))
  }

  // The minute is marked if it's the one that mends a quarrel or brings somebody round, and a
  // repeat isn't.
  claim every relative: Relative {
    (result.mends() == relative) == (@mended.has(relative) and not (old @mended).has(relative))
  }

  claim every wish: Wish {
    (result.brings_round_for() == wish)
      == (@brought_round_for.has(wish) and not (old @brought_round_for).has(wish))
  }

  // The house is never kept or sold on the strength of a remark about something else, or of a guess
  // at Kit's own words.
  claim if @vote != old @vote {
    @tonight.scene_at(minute) is some(scene)
      and scene.subject is :house(_)
      and arriving == :saying(if @vote == :keep { :keep } else { :sell })
  }

  // Every saying keep or sell that's heard while the house is the subject becomes Kit's vote.
  claim @vote == (vote_cast(@tonight, minute, arriving) else old @vote)

  // Words that can be heard get a reply that was written for the timetable's present subject.
  claim if result.arrival is some(arrival)
      and @tonight.scene_at(minute) is some(scene)
      and not @tonight.is_whistling(minute) {
    arrival.heard_as == arrival.words.text()
      and is_reply_on(scene.subject, minute, old self, arrival)
  }

  // The family remembers nothing of words that the kettle drowned, or that came after bedtime.
  claim if arriving is none or @tonight.is_whistling(minute) or @tonight.scene_at(minute) is none {
    identical(self, old self)
  }

  // Nor does it remember loose talk of keeping or selling the house, so a real vote is no repeat.
  claim if arriving is some(said)
      and said.sounds_like_a_vote()
      and @tonight.scene_at(minute) is some(scene)
      and scene.subject is :house(_) {
    identical(self, old self)
  }

  // It takes a remark for a repeat only if it has heard the like, on the same subject.
  claim every answer in @answered {
    (old @answered).has(answer)
      or (arriving is some(said)
        and @tonight.scene_at(minute) is some(scene)
        and answer == (scene.subject, said.gist()))
  }

  // At bedtime, the family gives its verdict on the vote, the quarrels and the promises as they
  // stand.
  claim if minute == 280 {
    result.talk.ends_with(
      peace.verdict((old self).is_at_peace(), (old self).come_round(), old @vote)
    )
  }

  var own_talk = @habit_lines(minute)
  if @tonight.scene_at(minute) is some(scene) { own_talk.append(@talk_lines(scene, minute)) }
  if minute == evening.lights_out {
    own_talk.append(peace.verdict(@is_at_peace(), @come_round(), @vote))
  }

  said = arriving else return Beat { talk: own_talk, arrival: none }
  Beat { talk: own_talk, arrival: @hear(minute, said) }
}

pub spec fn is_well_aimed(
  tonight: Evening,
  relative: Relative,
  minute: Int,
  arriving: Words?,
) -> Bool {
  arriving is some(:saying(saying))
    and saying.answers is some(grievance)
    and tonight.grievances[Int(relative)] == grievance
    and tonight.scene_at(minute) is some(scene)
    and scene.subject is :quiet(who, _)
    and who == relative
    and not tonight.is_whistling(minute)
}

pub spec fn is_well_promised(tonight: Evening, wish: Wish, minute: Int, arriving: Words?) -> Bool {
  scene = tonight.scene_at(minute) else return false
  if arriving != :saying(wish.promise) or tonight.is_whistling(minute) { return false }
  match scene.subject {
    :quiet(who, _) => who == wish.holder
    :house(_) => minute < 270 and not (wish.holder is :davy and tonight.is_davy_out(minute))
    :trifle(_) => false
  }
}

spec fn wish_earned(before: Kitchen, minute: Int, arriving: Words?) -> Wish? {
  scene = try before.tonight.scene_at(minute)
  :quiet(who, _) = scene.subject else return none
  is_asked = arriving == :saying(question_for(who)) and not before.tonight.is_whistling(minute)
  if is_asked and before.mended.has(who) { before.tonight.wish_of(who) } else { none }
}

pub spec fn vote_cast(tonight: Evening, minute: Int, arriving: Words?) -> Vote? {
  said = try arriving
  scene = try tonight.scene_at(minute)
  if scene.subject is not :house(_) or tonight.is_whistling(minute) { return none }
  match said {
    :saying(:keep) => :keep
    :saying(:sell) => :sell
    else => none
  }
}

spec fn is_reply_on(subject: Subject, minute: Int, before: Kitchen, arrival: Arrival) -> Bool {
  line = arrival.reply.first() else return false
  if wishes.promised_by(arrival.words) is some(wish)
      and is_well_promised(before.tonight, wish, minute, arrival.words) {
    if before.brought_round_for.has(wish) { return line == peace.reassurance(wish.holder) }
    return arrival.reply == wishing.coming_round(wish)
  }

  understood = arrival.words.gist()
  is_repeat = before.answered.has((subject, understood))
  match (subject, understood) {
    (:house(_), _) if arrival.words.sounds_like_a_vote() => {
      arrival.reply == [replies.on_doubtful_vote()]
    }
    (:house(_), some(:promise)) if minute >= 270 => line == wishing.too_late()
    (:house(_), _) if is_repeat => line == replies.on_repetition("house")
    (:house(_), some(gist)) => line == replies.on_house(gist)
    (:house(_), none) => line == replies.on_something_unclear("house")
    (:trifle(trifle), _) if is_repeat => line == replies.on_repetition(trifle.name)
    (:trifle(trifle), some(gist)) if arrival.words is :own(_) => {
      line == replies.on_trifle_in_own_words(trifle, gist)
    }
    (:trifle(trifle), some(gist)) => line == replies.on_trifle(trifle, gist)
    (:trifle(trifle), none) => line == replies.on_something_unclear(trifle.name)
    (:quiet(who, _), _) if arrival.words == :saying(question_for(who)) => {
      wish = before.tonight.wish_of(who)
      line == if before.mended.has(who) { wishing.wish_line(wish) } else { wishing.not_yet(who) }
    }
    (:quiet(who, _), some(:question)) => line == replies.in_quiet(who, :question)
    (:quiet(who, _), _) if before.mended.has(who) => line == peace.reassurance(who)
    (:quiet(who, _), _) => {
      grievance = before.tonight.grievances[Int(who)]
      is_answer = arrival.words is :saying(saying) and saying.answers == grievance
      if is_answer {
        arrival.reply == peace.mending(grievance)
      } else {
        line == replies.in_quiet(who, understood)
      }
    }
  }
}

fn Kitchen.habit_lines(self, minute: Size) -> List<Line> {
  @tonight.scenes.filter_map(scene => {
    :quiet(relative, _) = scene.subject else return none
    habits.stage(relative, minute - scene.start)
  })
}

// A scene's script is spread evenly over it, with the first line in its first minute.
fn Kitchen.talk_lines(self, scene: Scene, minute: Size) -> List<Line> {
  script = @script(scene)
  var due = List<Line>()
  for index, line in script {
    if scene.start + index * (scene.end - scene.start) / script.size != minute { continue }
    if line.speaker is :davy and @tonight.is_davy_out(minute) { continue }
    due.push(line)
  }

  due
}

fn Kitchen.script(self, scene: Scene) -> List<Line> {
  match scene.subject {
    :house(topic) => talk.about_house(topic, @tonight, @come_round())
    :trifle(trifle) => talk.about_trifle(trifle)
    :quiet(relative, round) if @mended.has(relative) => [peace.contentment(relative, round)]
    :quiet(relative, round) => [habits.confession(@tonight.grievance_of(relative), round)]
  }
}

// Each kind of subject has one function, which gives every reply that's made on it.
fn Kitchen.hear(edit self, minute: Size, said: Words) -> Arrival {
  if @tonight.is_whistling(minute) {
    return Arrival { words: said, heard_as: drowned(said.text()), reply: [replies.on_whistle()] }
  }

  scene = @tonight.scene_at(minute) else return with_reply(said, [replies.in_the_dark()])
  match scene.subject {
    :house(topic) => @hear_on_house(topic, minute, said)
    :trifle(trifle) => with_reply(said, @reply_on_trifle(trifle, said))
    :quiet(relative, _) => @hear_in_quiet(relative, said)
  }
}

// Only the last word gets past the kettle.
fn drowned(text: Str) -> Text { "...eeeeeeEEEEEE... {text.words().last() else ""}" }

fn with_reply(said: Words, take reply: List<Line>) -> Arrival {
  Arrival { words: said, heard_as: said.text(), reply }
}

fn Kitchen.hear_in_quiet(edit self, relative: Relative, said: Words) -> Arrival {
  is_mended = @mended.has(relative)
  if said == :saying(question_for(relative)) {
    if not is_mended { return with_reply(said, [wishing.not_yet(relative)]) }
    wish = @tonight.wish_of(relative)
    return Arrival { ..with_reply(said, [wishing.wish_line(wish)]), wish }
  }

  if wishes.promised_by(said) is some(wish) and wish.holder == relative {
    return @accept_promise(wish, said)
  }

  grievance = @tonight.grievance_of(relative)
  if not is_mended and said is :saying(saying) and saying.answers == grievance {
    @mended.push(relative)
    return Arrival { ..with_reply(said, peace.mending(grievance)), mends: relative }
  }

  gist = said.gist()
  if is_mended and gist != :question { return with_reply(said, [peace.reassurance(relative)]) }
  with_reply(said, [replies.in_quiet(relative, gist)])
}

fn Kitchen.hear_on_house(edit self, topic: HouseTalk, minute: Size, said: Words) -> Arrival {
  // A promise to Davy while he's out goes on, as a remark about the house.
  if wishes.promised_by(said) is some(wish) {
    if minute >= evening.vote_starts { return with_reply(said, [wishing.too_late()]) }
    is_holder_out = wish.holder is :davy and @tonight.is_davy_out(minute)
    if not is_holder_out { return @accept_promise(wish, said) }
  }

  // These words aren't remembered, or a real vote would be taken for a repeat of them.
  if said.sounds_like_a_vote() { return with_reply(said, [replies.on_doubtful_vote()]) }

  understood = said.gist()
  is_new = @remember(:house(topic), understood)
  var reply: List<Line> = match understood {
    _ if not is_new => [replies.on_repetition("house")]
    some(gist) => [replies.on_house(gist)]
    none => [replies.on_something_unclear("house")]
  }

  if as_vote(said) is some(vote) and @vote != vote {
    @vote = vote
    reply.push(peace.tally(vote))
  }

  with_reply(said, reply)
}

table as_vote(said: Words) -> Vote? {
  :saying(:keep) => :keep
  :saying(:sell) => :sell
  _              => none
}

fn Kitchen.reply_on_trifle(edit self, trifle: Trifle, said: Words) -> List<Line> {
  understood = said.gist()
  is_new = @remember(:trifle(trifle), understood)
  if not is_new { return [replies.on_repetition(trifle.name)] }
  gist = understood else return [replies.on_something_unclear(trifle.name)]
  line = match said {
    :saying(_) => replies.on_trifle(trifle, gist)
    :own(_) => replies.on_trifle_in_own_words(trifle, gist)
  }

  if gist != replies.happy_gist(trifle) { return [line] }
  @happy_accidents.push(trifle)
  [line, replies.happy_turn(trifle)]
}

// The promise has landed at a moment when it counts.
fn Kitchen.accept_promise(edit self, wish: Wish, said: Words) -> Arrival {
  if @brought_round_for.has(wish) { return with_reply(said, [peace.reassurance(wish.holder)]) }
  @brought_round_for.push(wish)
  Arrival { ..with_reply(said, wishing.coming_round(wish)), brings_round_for: wish }
}

// Returns false if the family has already heard the like, on this subject.
fn Kitchen.remember(edit self, subject: Subject, gist: Gist?) -> Bool {
  if @answered.has((subject, gist)) { return false }
  @answered.push((subject, gist))
  true
}
