test "a cloud's name reads back, in either case" (cloud: Cloud) {
  expect parse("{cloud}") == cloud
  expect parse("{cloud}".lower_ascii()) == cloud
}

test "other words aren't clouds" {
  expect parse(each("", "F", "7", "F0", "F15", "F-1", "F+1", "X3", "FF3", "F3x", "é3")) is none
  expect parse("F99999999999999999999999") is none
}

test "the pouch has 96 different clouds, none above 12" {
  pouch = full_pouch()
  expect pouch.size == 96 and Set.of(pouch).size == 96
  expect pouch.all(cloud => cloud.height <= 12)
}
