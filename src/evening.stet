// The timetable of an evening: what the kitchen will talk about and when, whatever Kit does.
//
// After the opening come three rounds. In each, every relative has a quiet moment, with a stretch
// of talk before it. Then the family votes, and goes to bed.
import random
import ./family { Grievance, Relative }
import ./wishes { Wish }

// There are few enough evenings that the tests play every one.
pub const count = 999
pub type Number = Int where 1 <= it <= count
pub type Round = Int where 0 <= it <= 2

pub const vote_starts = 270
pub const lights_out = 280
pub type Minute = Int where 0 <= it <= lights_out

// The opening lasts until Kit's first words can land, so that an instant answer meets the mustard.
const opening_length = 40

// These fill the time before the vote. They're shuffled so that no quiet moment can be timed by the
// clock alone.
const talk_lengths: List<Size> = [12, 13, 14, 15, 16, 17, 17, 18, 18]

pub type HouseTalk = opening | offer | roof | stairs | vote
pub type Trifle = mustard | tooth | spider | moustache | smell | gnome | recorder | marrow
pub type Subject = house(HouseTalk) | trifle(Trifle) | quiet(Relative, Round)

// A scene includes the minute `start`, and is over by the minute `end`.
pub data Scene { start: Minute, end: Minute, subject: Subject }

pub type Evening {
  pub readonly number: Number,
  pub readonly scenes: List<Scene>,
  pub readonly grievances: [Grievance; 3],  // One for each relative, in order.
  wishes: [Wish; 3],                        // Likewise.
}

pub fn Evening.new(number: Number) -> Evening {
  var rng = random.new(number)
  grievances = [
    draw_grievance(:mum, edit rng),
    draw_grievance(:davy, edit rng),
    draw_grievance(:ros, edit rng),
  ]
  scenes = draw_scenes(edit rng)
  Evening { number, scenes, grievances, wishes: draw_wishes(edit rng) }
}

// The three point to three different rooms.
fn draw_wishes(edit rng: random.Rng) -> [Wish; 3] {
  var choices = List<[Wish; 3]>()
  for mum in wishes.open_to(:mum) {
    for davy in wishes.open_to(:davy) {
      for ros in wishes.open_to(:ros) {
        if Set.of([mum.room, davy.room, ros.room]).size == 3 { choices.push([mum, davy, ros]) }
      }
    }
  }

  rng.choice(choices) else panic("some three wishes point to different rooms")
}

fn draw_grievance(relative: Relative, edit rng: random.Rng) -> Grievance {
  choices = Grievance.all.filter(grievance => grievance.holder == relative)
  choices[rng.below(choices.size)]
}

fn draw_scenes(edit rng: random.Rng) -> List<Scene> {
  var relatives = copy Relative.all[..], lengths = copy talk_lengths
  rng.shuffle(edit relatives)
  rng.shuffle(edit lengths)

  var scenes = List<Scene>()
  add_scene(edit scenes, :house(:opening), opening_length)
  for slot, talk in draw_talks(edit rng) {
    add_scene(edit scenes, talk, lengths[slot])
    add_scene(edit scenes, :quiet(relatives[slot % 3], slot / 3), family.quiet_length)
  }

  add_scene(edit scenes, :house(:vote), lights_out - vote_starts)
  scenes
}

// The mustard, and then the three talks about the house shuffled among five other trifles.
fn draw_talks(edit rng: random.Rng) -> List<Subject> {
  var talks: List<Subject> = [:house(:offer), :house(:roof), :house(:stairs)]
  for trifle in rng.sample(Trifle.all.filter(other => other != :mustard), 5) {
    talks.push(:trifle(trifle))
  }

  rng.shuffle(edit talks)
  talks.insert(0, :trifle(:mustard))
  talks
}

fn add_scene(edit scenes: List<Scene>, subject: Subject, length: Size) {
  start = scenes.last()?.end else 0
  end = Minute.of(start + length) else panic("the scenes are over by bedtime")
  scenes.push(Scene { start, end, subject })
}

// There's no scene once the lights are out.
pub fn Evening.scene_at(self, minute: Int) -> Scene? {
  @scenes.first_where(scene => scene.start <= minute < scene.end)
}

pub fn Evening.grievance_of(self, relative: Relative) -> Grievance { @grievances[Int(relative)] }

// Only the kitchen may ask this, as package.stet says. Mars has to wait to be told.
pub fn Evening.wish_of(self, relative: Relative) -> Wish { @wishes[Int(relative)] }

// Whether this relative's last quiet moment is over by this minute.
pub fn Evening.has_no_quiet_left(self, relative: Relative, minute: Int) -> Bool {
  not @scenes.any(
    scene => scene.subject is :quiet(who, _) and who == relative and minute < scene.end
  )
}

// Whether this is one of the `length` minutes before a quiet moment of this relative's.
fn Evening.is_just_before(self, relative: Relative, length: Int, minute: Size) -> Bool {
  @scenes.any(scene => {
    scene.subject is :quiet(who, _) and who == relative and 0 < scene.start - minute <= length
  })
}

pub fn Evening.is_davy_out(self, minute: Size) -> Bool {
  @is_just_before(:davy, family.walk_length, minute)
}

pub fn Evening.is_whistling(self, minute: Size) -> Bool {
  @is_just_before(:ros, family.whistle_length, minute)
}
