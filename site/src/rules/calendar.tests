fn after(degrees: [Int]) -> Calendar {
  var calendar = Calendar()
  for degree in degrees { calendar = calendar.moved_to(degree * 1000) }

  calendar
}

test "a year takes the whole way round" {
  expect after([120, 240, 359]).years() == 0
  expect after([120, 240, 359]).percent() == 99
  expect after([120, 240, 0]).years() == 1
  expect after([120, 240, 0, 120, 240, 36]).years() == 2
  expect after([120, 240, 0, 120, 240, 36]).percent() == 10
}

test "crossing the first meridian to and fro adds nothing" {
  expect after([350, 10, 350, 10]).years() == 0
  expect after([120, 240, 10, 350, 10, 350, 10]).years() == 1
}

test "a trip eastward is no year, and has to be made up" {
  expect after([240, 120, 0]).years() == 0
  expect after([240, 120, 0, 120, 240, 0]).years() == 0
  expect after([240]).percent() == -33
  expect after([120, 240, 0, 240]).percent() == -33
  expect after([240, 120, 0, 240]).percent() == -133
}

test "hopping over a pole and back adds nothing" {
  from = each(0, 90, 179)
  expect after([from, from + 180, from, from + 180, from, from + 180]).years() == 0
}

type Stride = Int where -179 <= it <= 179

test "the years match a count of the degrees walked" (strides: List<Stride>) {
  var walked = 0, most = 0, route = List<Int>()
  for stride in strides {
    walked += stride
    most = max(most, walked)
    route.push(walked.floor_mod(360))
  }

  expect after(route).years() == most / 360
}
