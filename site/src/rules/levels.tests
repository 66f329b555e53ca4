test "a level is negative unless it has a plus sign" {
  expect parse_level(each("21.4", "-21.4", " 21,40 ", "−21,4")) == -21.4
  expect parse_level("+2.5") == 2.5
}

test "what a meter couldn't show is refused" {
  expect parse_level(each("", "-", "low", "214", "+21.4", "21.456", "1,2,3", "--3")) is none
}

test "figures aren't rounded" {
  expect [figure(2), figure(1.96), figure(-21.4)] == ["2.0", "1.96", "−21.4"]
  expect [signed(0.3), signed(0), signed(-0.3)] == ["+0.3", "0.0", "−0.3"]
}

test "a level reads back as it's written" (level: Level) {
  expect parse_level(signed(level)) == level
}
