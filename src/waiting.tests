// How long a wait can be.
import ./command
import ./playing { Session }

test "a wait of more than 300 minutes is refused, and shows how to write a time" {
  page = Session(1).enter(each("wait 1830", "wait 630", "wait for 301 minutes"))
  expect page.contains("WAIT UNTIL 18:30. [It's 17:20.")
}

test "a wait until a time, or of 300 minutes, goes ahead" {
  expect Session(1).enter("wait 18:30").contains("[It's 18:30.")
  expect Session(1).enter("wait 300").contains("THE END")
}

// These numbers include each time of the evening with its colon left out, from 520 to 2200.
test "however a wait's minutes are put, up to 300 go ahead, and more are refused" {
  frame = each("wait @", "wait 0@", "z @", "wait for @", "wait @ min", "WAIT FOR @ MINUTES")
  for number in 1..=2400 {
    parsed = command.parse(frame.replace("@", "{number}"))
    if number <= 300 {
      expect parsed == :wait(number)
    } else {
      expect parsed is :unclear(advice) and advice.contains("WAIT UNTIL 18:30")
    }
  }
}

test "'sleep until 19:00' doesn't throw the evening away" {
  var game = Session(1)
  expect not game.enter("sleep until 19:00").contains("THE END")
  expect game.enter("go store").contains("[It's 17:23.")
}
