import ./example { noon }

const sent = "2027-01-15T08:00:00Z"
const until = "2027-01-15T10:00:00+01:00"

test "both commands are read" {
  text = "RELEASE ann 7 {sent} {until}  40.5 Drawing  down"
  request = Request { sent: noon, mode: :manual(noon + 1h, 40.5), reason: "Drawing down" }
  expect parse(text) == Instruction { operator: "ann", number: 7, request, text }
  expect parse("AUTO bob 8 {sent} Passé")?.request
    == Request { sent: noon, mode: :auto, reason: "Passé" }
}

test "a garbled command keeps its name, its number and its words" {
  text = each(
    Text("RELEASE ann 7"),
    "RELEASE ann 7 {sent} {until} 40.5",
    "RELEASE ann 7 {sent} {until} 40.5  ",
    "RELEASE ann 7 {sent} {until} 40.5001 Storm",
    "RELEASE ann 7 {sent} {until} Storm due",
    "RELEASE ann 7 {sent} 40.5 Storm due",
    "RELEASE ann 7 now {until} 40.5 Storm",
    "AUTO ann 7 {sent}",
    "AUTO ann 7 Storm passed",
  )
  expect parse(text) == Instruction { operator: "ann", number: 7, request: none, text }
}

test "a reason that isn't UTF-8 can't be read" {
  expect parse(concat(["AUTO ann 7 {sent} Pass", [0xe9]])) is some(garbled)
    and garbled.number == 7
    and garbled.request is none
}

test "a number that can't be read is left out" {
  number = each("-1", "1.5", "seven", "18446744073709551616")
  expect parse("AUTO ann {number} {sent} Passed") is some(garbled) and garbled.number is none
}

test "a command begins with its verb, and has to name someone" {
  expect is_command("RELEASE") and parse(each("RELEASE", "AUTO a/b 1")) is none
  other = each("", "STATUS ann 1", "RELEASES ann 1", "auto ann 1")
  expect not is_command(other) and parse(other) is none
}
