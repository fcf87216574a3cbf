// The kitchen on Earth, which lives through the evening a minute at a time.
import ./evening { Evening, Scene }
import ./lines { Line }
import ./story/habits
import ./story/talk

pub type Kitchen { pub readonly tonight: Evening }

pub fn Kitchen.new(take tonight: Evening) -> Kitchen { Kitchen { tonight } }

// Returns all that's said and done in this minute.
pub fn Kitchen.live(self, minute: Size) -> List<Line> {
  var heard = @habit_lines(minute)
  if @tonight.scene_at(minute) is some(scene) { heard.append(@talk_lines(scene, minute)) }
  heard
}

fn Kitchen.habit_lines(self, minute: Size) -> List<Line> {
  @tonight.scenes.filter_map(scene => {
    :quiet(relative, _) = scene.subject else return none
    habits.stage(relative, minute - scene.start)
  })
}

// A scene's script is spread evenly over it, with the first line in its first minute.
fn Kitchen.talk_lines(self, scene: Scene, minute: Size) -> List<Line> {
  script = @script(scene)
  var due = List<Line>()
  for index, line in script {
    if scene.start + index * (scene.end - scene.start) / script.size != minute { continue }
    if line.speaker is :davy and @tonight.is_davy_out(minute) { continue }
    due.push(line)
  }

  due
}

fn Kitchen.script(self, scene: Scene) -> List<Line> {
  match scene.subject {
    :house(topic) => talk.about_house(topic, @tonight)
    :trifle(trifle) => talk.about_trifle(trifle)
    :quiet(relative, round) => [habits.confession(@tonight.grievance_of(relative), round)]
  }
}
