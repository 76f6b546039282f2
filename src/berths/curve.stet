// A quantity that's known at some points, and follows a straight line from each to the next. Tides,
// cargo schedules and draft tables are all curves.
//
// A curve is level beyond its ends. A caller that mustn't rely on that asks `covers`.

part proofs/curve

// These ranges let a run times a rise fit in an Int.
pub type X = Int where 0 <= it <= 4_300_000_000
pub type Y = Int where -1_000_000_000 <= it <= 1_000_000_000

pub trait Point {
  x(self) -> X uses nothing
  y(self) -> Y uses nothing
}

pub type Curve<P: Point> = List<P>
  where it.size >= 2, "needs at least two entries",
    every i in 1..it.size { it[i - 1].x() < it[i].x() }, "must be in rising order, with no repeats"

pub data Bounds { low: Y, high: Y }

// An exact fraction, so that claims can speak of the moments between two whole minutes.
pub spec data Ratio { top: Int, bottom: Int } where bottom > 0

pub spec fn whole(n: Int) -> Ratio { Ratio { top: n, bottom: 1 } }

pub spec fn Ratio.is_within(self, low: Int, high: Int) -> Bool {
  low * @bottom <= @top <= high * @bottom
}

pub spec fn Ratio.plus(self, n: Int) -> Ratio { Ratio { top: @top + n * @bottom, bottom: @bottom } }

pub spec fn Ratio.down(self) -> Int {
  opaque
  @top.floor_div(@bottom)
}

pub spec fn Ratio.up(self) -> Int {
  opaque
  @top.ceil_div(@bottom)
}

pub spec fn Ratio.is_at_most(self, other: Ratio) -> Bool {
  @top * other.bottom <= other.top * @bottom
}

// Whether this is no less than the other, and at most so much more.
pub spec fn Ratio.is_just_over(self, other: Ratio, most: Int) -> Bool {
  other.is_at_most(self) and @is_at_most(other.plus(most))
}

pub spec fn Ratio.equals(self, other: Ratio) -> Bool { @top * other.bottom == other.top * @bottom }

pub spec fn line_at(x0: Int, y0: Int, x1: Int, y1: Int, x: Ratio) -> Ratio {
  require x0 < x1

  Ratio {
    top: y0 * (x1 - x0) * x.bottom + (y1 - y0) * (x.top - x0 * x.bottom),
    bottom: (x1 - x0) * x.bottom,
  }
}

// The curve's exact value. The code only works out whole numbers that enclose it.
pub spec fn value_at<P: Point>(curve: Curve<P>, x: Ratio) -> Ratio {
  next = curve.find_where(point => x.top < point.x() * x.bottom)
    else return whole(curve[curve.size - 1].y())
  if next == 0 { return whole(curve[0].y()) }
  line_at(curve[next - 1].x(), curve[next - 1].y(), curve[next].x(), curve[next].y(), x)
}

pub fn covers<P: Point>(curve: Curve<P>, from: Int, to: Int) -> Bool {
  curve[0].x() <= from and to <= curve[curve.size - 1].x()
}

fn count_up_to<P: Point>(curve: Curve<P>, x: Int) -> Size {
  claim result <= curve.size
  claim every i in 0..curve.size { (i < result) == (curve[i].x() <= x) }

  curve.partition_point(point => point.x() <= x)
}

fn bounds_on_line(x0: X, y0: Y, x1: X, y1: Y, x: Int) -> Bounds {
  require x0 <= x < x1
  claim line_at(x0, y0, x1, y1, whole(x)).is_within(result.low, result.high)
  claim result.low == line_at(x0, y0, x1, y1, whole(x)).down()
  claim result.high == line_at(x0, y0, x1, y1, whole(x)).up()

  climb = (y1 - y0) * (x - x0)
  Bounds { low: y0 + climb.floor_div(x1 - x0), high: y0 + climb.ceil_div(x1 - x0) }
}

// Returns the value at x, rounded down and rounded up.
pub fn bounds_at<P: Point>(curve: Curve<P>, x: Int) -> Bounds {
  claim result.low == value_at(curve, whole(x)).down()
  claim result.high == value_at(curve, whole(x)).up()
  claim value_at(curve, whole(x)).is_within(result.low, result.high)

  next = count_up_to(curve, x)
  if next == 0 { return Bounds { low: curve[0].y(), high: curve[0].y() } }
  left = curve[next - 1]
  right = curve.get(next) else return Bounds { low: left.y(), high: left.y() }
  bounds_on_line(left.x(), left.y(), right.x(), right.y(), x)
}

// Returns the lowest value between two places, rounded down, and the highest, rounded up.
pub fn bounds_over<P: Point>(curve: Curve<P>, from: Int, to: Int) -> Bounds {
  require from <= to
  claim result.low <= result.high
  claim every x: Ratio {
    if x.is_within(from, to) { value_at(curve, x).is_within(result.low, result.high) }
  }

  claim every x in from..=to {
    result.low <= value_at(curve, whole(x)).down() and value_at(curve, whole(x)).up() <= result.high
  }

  claim any x in from..=to { value_at(curve, whole(x)).down() == result.low }
  claim any x in from..=to { value_at(curve, whole(x)).up() == result.high }

  start = bounds_at(curve, from)
  end = bounds_at(curve, to)
  var low = min(start.low, end.low), high = max(start.high, end.high)
  first = count_up_to(curve, from)
  for i in first..count_up_to(curve, to) {
    proof rounds_to_point(curve, i)
    low = min(low, curve[i].y())
    high = max(high, curve[i].y())
  }

  prove every x: Ratio {
    if x.is_within(from, to) { value_at(curve, x).is_within(low, high) }
  } by {
    extremes_are_at_ends_or_points(curve, from, to, low, high, x)
  }

  prove every x in from..=to {
    low <= value_at(curve, whole(x)).down() and value_at(curve, whole(x)).up() <= high
  } by {
    rounds_within(value_at(curve, whole(x)), low, high)
  }

  Bounds { low, high }
}

// Returns the most that the curve falls in one step of x, rounded up, or 0 if it never falls.
pub fn steepest_fall<P: Point>(curve: Curve<P>) -> Int {
  claim 0 <= result <= 2_000_000_000
  claim falls_at_most(curve, result)

  var steepest = 0
  for i in 1..curve.size {
    fall = (curve[i - 1].y() - curve[i].y()).ceil_div(curve[i].x() - curve[i - 1].x())

    steepest = max(steepest, fall)
  }

  steepest
}

pub spec fn falls_at_most<P: Point>(curve: Curve<P>, rate: Int) -> Bool {
  every i in 1..curve.size {
    curve[i - 1].y() - curve[i].y() <= rate * (curve[i].x() - curve[i - 1].x())
  }
}

// Returns the first whole x, up to `to`, at which a curve that's below the level at `from` reaches
// it.
pub fn first_reaching<P: Point>(curve: Curve<P>, level: Int, from: Int, to: Int) -> Int? {
  require curve[0].x() <= from, bounds_at(curve, from).low < level
  claim if result is some(x) { from < x <= to }
  claim every x in from..(result else to + 1) { value_at(curve, whole(x)).down() < level }

  first = count_up_to(curve, from)
  for i in first..curve.size {
    left = curve[i - 1]
    right = curve[i]
    if left.x() >= to { return none }
    proof below_level_on_line(curve, i, level, max(from, left.x()))
    if right.y() < level { continue }
    x = left.x() + ((level - left.y()) * (right.x() - left.x())).ceil_div(right.y() - left.y())
    prove x == crossing(left.x(), left.y(), right.x(), right.y(), level)
    return if x <= to { x } else { none }
  }

  proof stays_below_after_end(curve, level, from, to)
  none
}
