import ./testing/notation { number, polygon }

fn key_of(text: Str) -> Text { "{search_key(number(text))}" }

test "a search key is exact, or lies between two numbers of 12 places" {
  expect key_of("5000") == "5000"
  expect key_of("0") == "0"
  expect key_of("-1/4") == "-0.25"
  expect key_of("1/3") == "0.3333333333335"
  expect key_of("-1/3") == "-0.3333333333335"
  expect key_of("4999.999999999999999") == "4999.9999999999995"
  expect key_of("-0.0000000000000001") == "-0.0000000000005"
}

test "a shape has its boundary's area and extent" {
  shape = Shape.of(polygon("2,-1 10,3 -4,7.5"))
  expect shape.area == number("46") and "{shape.area_key}" == "46"
  expect [shape.west, shape.south, shape.east, shape.north].map(key => "{key}")
    == ["-4", "-1", "10", "7.5"]
}
