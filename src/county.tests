test "the minimum area is a positive fraction" {
  expect "{read_area("2722.5") else panic("it's an area")}" == "5445/2"
  expect read_area(each("0", "-5", "an acre")) is none
}
