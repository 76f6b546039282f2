data Dot { at: X, height: Y }

Dot is Point {
  fn x(self) -> X { @at }
  fn y(self) -> Y { @height }
}

fn curve_of(dots: [(X, Y)]) -> Curve<Dot>? {
  Curve<Dot>.of(dots.map(((at, height)) => Dot { at, height }))
}

fn valley() -> Curve<Dot> {
  curve_of([(10, 5), (13, -5), (23, 15)]) else panic("it's in order")
}

test "a curve needs two points, in rising order" {
  expect curve_of([]) is none
  expect curve_of([(1, 1)]) is none
  expect curve_of([(1, 1), (1, 2)]) is none
  expect curve_of([(1, 1), (3, 1), (2, 1)]) is none
}

test "a value between two points is rounded both ways, even below zero" {
  expect bounds_at(valley(), 11) == Bounds { low: 1, high: 2 }
  expect bounds_at(valley(), 12) == Bounds { low: -2, high: -1 }
  expect bounds_at(valley(), 13) == Bounds { low: -5, high: -5 }
  expect bounds_at(valley(), 18) == Bounds { low: 5, high: 5 }
}

test "a curve is level beyond its ends, which it doesn't cover" {
  expect bounds_over(valley(), 0, 9) == Bounds { low: 5, high: 5 }
  expect bounds_over(valley(), 23, 99) == Bounds { low: 15, high: 15 }
  expect covers(valley(), 10, 23)
  expect not covers(valley(), 9, 23) and not covers(valley(), 10, 24)
}

test "the bounds of a span are no wider than those of the places in it" {
  from = each(8..26)
  to = each(from..26)
  var bounds = bounds_at(valley(), from)
  for x in from..=to {
    bounds.low = min(bounds.low, bounds_at(valley(), x).low)
    bounds.high = max(bounds.high, bounds_at(valley(), x).high)
  }

  expect bounds_over(valley(), from, to) == bounds
}

test "the longest and steepest line doesn't overflow" {
  line = curve_of([(0, 1_000_000_000), (4_300_000_000, -1_000_000_000)]) else panic("it's in order")
  expect bounds_at(line, 4_299_999_999) == Bounds { low: -1_000_000_000, high: -999_999_999 }
}

test "first_reaching finds what a walk would" {
  from = each(10..24)
  to = each(from..26)
  level = each(bounds_at(valley(), from).low + 1..17)
  var walked: Int? = none
  for x in reverse from..to + 1 {
    if bounds_at(valley(), x).low >= level { walked = x }
  }

  expect first_reaching(valley(), level, from, to) == walked
}
