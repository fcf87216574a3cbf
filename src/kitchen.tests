// An evening with no word from Mars, as each line with its minute.
fn left_alone(number: evening.Number) -> List<(Int, Line)> {
  kitchen = Kitchen(Evening(number))
  var heard = List<(Int, Line)>()
  for minute in 0..=evening.lights_out {
    for line in kitchen.live(minute) { heard.push((minute, line)) }
  }

  heard
}

fn minutes_of(heard: [(Int, Line)], phrase: Str) -> List<Int> {
  heard.filter(((_, line)) => line.words.contains(phrase)).map(((minute, _)) => minute)
}

test "each habit takes the same time, every time" (number: evening.Number) {
  heard = left_alone(number)
  for (sign, moment, gap) in [
    ("pea pods into the sink", "to shell the peas", 45),
    ("drops his lead", "takes Bishop for a walk", 30),
    ("takes Bishop for a walk", "dry Bishop's paws", 20),
    ("puts the kettle on", "kettle boils", 45),
    ("kettle boils", "cup of tea", 3),
  ] {
    expect minutes_of(heard, sign).size == 3
    expect minutes_of(heard, sign).map(minute => minute + gap) == minutes_of(heard, moment)
  }
}

test "Davy says nothing while he's out" (number: evening.Number) {
  var is_out = false
  for (_, line) in left_alone(number) {
    if line.words.contains("takes Bishop for a walk") { is_out = true }
    if line.words.contains("Davy is back") { is_out = false }
    expect not (is_out and line.speaker is :davy)
  }
}

test "somebody brings up each subject in its first minute" (number: evening.Number) {
  heard = left_alone(number)
  for scene in Evening(number).scenes {
    expect heard.any(((minute, line)) => minute == scene.start and line.speaker is not :room)
  }
}
