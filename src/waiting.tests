// How long a wait can be.
import ./playing { Session }

test "a wait of more than 300 minutes is refused, and shows how to write a time" {
  page = Session(1).enter(each("wait 1830", "wait 630", "wait for 301 minutes"))
  expect page.contains("WAIT UNTIL 18:30. [It's 17:20.")
}

test "a wait until a time, or of 300 minutes, goes ahead" {
  expect Session(1).enter("wait 18:30").contains("[It's 18:30.")
  expect Session(1).enter("wait 300").contains("THE END")
}
