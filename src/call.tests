import ./words { Saying }

fn Call.pass_until(edit self, minute: Int) {
  while @now() < minute { @pass_minute(none) }
}

test "an instant answer is heard to land forty minutes later" {
  var call = Call(Evening(1))
  expect call.now() == 20
  expect call.heard(0) is some(beat) and beat.talk[0].words.starts_with("Is it on?")
  expect call.heard(1) is none

  call.pass_minute(:saying(:keep))
  call.pass_until(59)
  expect call.heard(40) is none
  call.pass_minute(none)
  expect call.heard(40)?.arrival?.heard_as == "Keep it, it was Dad's."
}

test "words that are on their way when the call ends still land" {
  var call = Call(Evening(1))
  call.pass_until(299)
  call.pass_minute(:own("Goodnight, Bishop"))
  expect call.hang_up().beats[319].words() == :own("Goodnight, Bishop")
}

type SpeakingMinute = Int where 20 <= it < 260

test "one more remark changes nothing at home for twenty minutes, or on Mars for forty" (
  number: evening.Number,
  remarks: List<(SpeakingMinute, Saying)>,
  extra_at: SpeakingMinute,
) {
  var plain = Call(Evening(number)), changed = Call(Evening(number))
  script = Map.of_pairs(remarks)
  for minute in 20..extra_at + 40 {
    spoken = script.get(minute).map(saying => Words.saying(saying))
    plain.pass_minute(spoken)
    changed.pass_minute(if minute == extra_at { :own("I love you all") } else { spoken })
    expect (plain.beats == changed.beats) == (minute < extra_at + 20)
    if minute < extra_at + 20 { expect plain.kitchen == changed.kitchen }
    if plain.now() < extra_at + 40 {
      expect plain.heard(plain.now() - 20) == changed.heard(plain.now() - 20)
    }
  }

  expect plain.heard(extra_at + 20) != changed.heard(extra_at + 20)
}
