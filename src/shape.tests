import ./shapes { number, polygon }

test "a search key is exact, or lies between two numbers of 12 places" {
  expect search_key(number("5000")) == "5000.0000000000000"
  expect search_key(number("0")) == "0.0000000000000"
  expect search_key(number("-1/4")) == "-0.2500000000000"
  expect search_key(number("1/3")) == "0.3333333333335"
  expect search_key(number("-1/3")) == "-0.3333333333335"
  expect search_key(number("4999.999999999999999")) == "4999.9999999999995"
  expect search_key(number("-0.0000000000000001")) == "-0.0000000000005"
}

test "a shape has its boundary's area and extent" {
  shape = Shape.of(polygon("2,-1 10,3 -4,7.5"))
  expect shape.area == number("46") and shape.area_key == "46.0000000000000"
  expect [shape.west, shape.south, shape.east, shape.north].map(key => key.without_trailing_zeros())
    == ["-4", "-1", "10", "7.5"]
}
