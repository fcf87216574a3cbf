fn Evening.quiet_scenes(self, relative: Relative) -> List<Scene> {
  @scenes.filter(scene => scene.subject is :quiet(who, _) and who == relative)
}

test "scenes follow each other from five o'clock to lights out, and the vote is at half past nine" {
  for number in 1..=count {
    scenes = Evening(number).scenes
    expect scenes[0].start == 0
    for at in 1..scenes.size { expect scenes[at].start == scenes[at - 1].end }
    expect scenes.last() == Scene { start: 270, end: 280, subject: :house(:vote) }
  }
}

test "each habit comes round three times, and begins only after the last time is over" {
  for number in 1..=count {
    for relative in Relative.all {
      quiet = Evening(number).quiet_scenes(relative)
      expect quiet.size == 3
      expect quiet[0].start - relative.lead >= 0
      for round in 1..3 {
        expect quiet[round].start - relative.lead > quiet[round - 1].end
      }
    }
  }
}

test "the whistle never spoils a quiet moment or the vote, and Davy is home to vote" {
  for number in 1..=count {
    evening = Evening(number)
    for scene in evening.scenes {
      for minute in scene.start..scene.end {
        if scene.subject is :quiet(_, _) | :house(:vote) { expect not evening.is_whistling(minute) }
        if scene.subject is :house(:vote) { expect not evening.is_davy_out(minute) }
      }
    }
  }
}

test "an evening's number settles it, and different numbers give different evenings" {
  expect Evening(7) == Evening(7)
  expect Evening(7).scenes != Evening(8).scenes
  for grievance in Grievance.all {
    expect [1, 2, 3, 4, 5, 6, 7, 8].any(number => Evening(number).grievances.has(grievance))
  }
}

// Players share evenings by their numbers, so a new draw mustn't disturb the old ones.
test "every evening keeps the timetable and grievances that it has always had" {
  var checksum = 0
  for number in 1..=count {
    evening = Evening(number)
    for byte in "{evening.scenes}{evening.grievances}".bytes {
      checksum = (checksum * 257 + Int(byte)) % 1_000_000_007
    }
  }

  expect checksum == 857_409_936
}

test "each relative holds a wish of their own, the three point to different rooms, and all turn up" {
  var held = Set<Wish>()
  for number in 1..=count {
    tonights = Relative.all.map(relative => Evening(number).wish_of(relative))
    expect tonights.map(wish => wish.holder) == Relative.all
    expect Set.of(tonights.map(wish => wish.room)).size == 3
    held.extend(tonights)
  }

  expect Relative.all.all(relative => held.count(wish => wish.holder == relative) == 2)
}
