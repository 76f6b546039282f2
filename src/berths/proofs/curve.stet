part of curve

pub proof fn points_are_sorted<P: Point>(curve: Curve<P>) {
  claim every j in 0..curve.size {
    every i in 0..j { curve[i].x() < curve[j].x() }
  }
}

// A straight line stays within any bounds that hold on both sides.
pub proof fn line_stays_within(
  x0: Int,
  y0: Int,
  x1: Int,
  y1: Int,
  from: Int,
  to: Int,
  low: Int,
  high: Int,
  x: Ratio,
) {
  require x0 < x1, x.is_within(from, to)
  require line_at(x0, y0, x1, y1, whole(from)).is_within(low, high)
  require line_at(x0, y0, x1, y1, whole(to)).is_within(low, high)
  claim line_at(x0, y0, x1, y1, x).is_within(low, high)

  spec at_from = line_at(x0, y0, x1, y1, whole(from)).top
  spec at_to = line_at(x0, y0, x1, y1, whole(to)).top
  mul_monotonic(low * (x1 - x0), at_from, x.bottom)
  mul_monotonic(low * (x1 - x0), at_to, x.bottom)
  mul_monotonic(at_from, high * (x1 - x0), x.bottom)
  mul_monotonic(at_to, high * (x1 - x0), x.bottom)
  if y0 <= y1 {
    mul_monotonic(from * x.bottom, x.top, y1 - y0)
    mul_monotonic(x.top, to * x.bottom, y1 - y0)
  } else {
    mul_monotonic(from * x.bottom, x.top, y0 - y1)
    mul_monotonic(x.top, to * x.bottom, y0 - y1)
  }
}

proof fn extremes_are_at_ends_or_points<P: Point>(
  curve: Curve<P>,
  from: Int,
  to: Int,
  low: Int,
  high: Int,
  x: Ratio,
) {
  require x.is_within(from, to)
  require value_at(curve, whole(from)).is_within(low, high)
  require value_at(curve, whole(to)).is_within(low, high)
  require every point in curve {
    if from < point.x() <= to { low <= point.y() <= high }
  }

  claim value_at(curve, x).is_within(low, high)

  points_are_sorted(curve)
  if curve.find_where(point => x.top < point.x() * x.bottom) is some(next) {
    prove from < curve[next].x()
    if next > 0 {
      spec x0 = curve[next - 1].x()
      spec y0 = curve[next - 1].y()
      spec x1 = curve[next].x()
      spec y1 = curve[next].y()
      prove x0 <= to
      prove line_at(x0, y0, x1, y1, whole(max(from, x0))).is_within(low, high)

      prove line_at(x0, y0, x1, y1, whole(min(to, x1))).is_within(low, high)
      line_stays_within(x0, y0, x1, y1, max(from, x0), min(to, x1), low, high, x)
    }
  }
}

pub proof fn at_most_chains(a: Ratio, b: Ratio, c: Ratio) {
  require a.is_at_most(b), b.is_at_most(c)
  claim a.is_at_most(c)
}

pub proof fn just_over_chains(a: Ratio, b: Ratio, c: Ratio, first: Int, second: Int) {
  require b.is_just_over(a, first), c.is_just_over(b, second)
  claim c.is_just_over(a, first + second)
}

// A curve follows each of its lines, at both ends too.
proof fn follows_line<P: Point>(curve: Curve<P>, i: Int, x: Ratio) {
  require 1 <= i < curve.size, x.is_within(curve[i - 1].x(), curve[i].x())
  claim value_at(curve, x)
    .equals(line_at(curve[i - 1].x(), curve[i - 1].y(), curve[i].x(), curve[i].y(), x))

  points_are_sorted(curve)
  prove every j in 0..i { curve[j].x() * x.bottom <= x.top }

  if x.top == curve[i].x() * x.bottom and i + 1 < curve.size {
    mul_monotonic(curve[i].x() + 1, curve[i + 1].x(), x.bottom)
  }
}

pub proof fn is_level_after_end<P: Point>(curve: Curve<P>, x: Ratio) {
  require curve[curve.size - 1].x() * x.bottom <= x.top
  claim value_at(curve, x) == whole(curve[curve.size - 1].y())
}

pub proof fn passes_through<P: Point>(curve: Curve<P>, i: Int) {
  require 0 <= i < curve.size
  claim value_at(curve, whole(curve[i].x())).equals(whole(curve[i].y()))
}

proof fn line_stays_just_over(
  x0: Int,
  y0: Int,
  x1: Int,
  y1: Int,
  from: Int,
  start: Int,
  to: Int,
  end: Int,
  most: Int,
  x: Ratio,
) {
  require x0 < x1, from < to, x.is_within(from, to)
  require whole(start).is_just_over(line_at(x0, y0, x1, y1, whole(from)), most)
  require whole(end).is_just_over(line_at(x0, y0, x1, y1, whole(to)), most)
  claim line_at(from, start, to, end, x).is_just_over(line_at(x0, y0, x1, y1, x), most)

  spec run = x1 - x0
  spec over_start = start * run - line_at(x0, y0, x1, y1, whole(from)).top
  spec over_end = end * run - line_at(x0, y0, x1, y1, whole(to)).top
  spec ahead = to * x.bottom - x.top
  spec behind = x.top - from * x.bottom
  mul_nonnegative(over_start, ahead)
  mul_monotonic(over_start, most * run, ahead)
  mul_monotonic(over_end, most * run, behind)
  mul_nonnegative(over_start * ahead + over_end * behind, x.bottom)
  mul_monotonic(over_start * ahead + over_end * behind, most * run * (ahead + behind), x.bottom)
}

// Where a curve is straight, a line that's just over it at both ends is just over it between them.
pub proof fn chord_stays_just_over<P: Point>(
  curve: Curve<P>,
  from: Int,
  start: Int,
  to: Int,
  end: Int,
  most: Int,
  x: Ratio,
) {
  require curve[0].x() <= from < to, x.is_within(from, to)
  require every point in curve { not (from < point.x() < to) }
  require whole(start).is_just_over(value_at(curve, whole(from)), most)
  require whole(end).is_just_over(value_at(curve, whole(to)), most)
  claim line_at(from, start, to, end, x).is_just_over(value_at(curve, x), most)

  if curve.find_where(point => from < point.x()) is some(i) {
    spec x0 = curve[i - 1].x()
    spec y0 = curve[i - 1].y()
    spec x1 = curve[i].x()
    spec y1 = curve[i].y()
    follows_line(curve, i, whole(to))
    follows_line(curve, i, x)
    just_over_chains(
      line_at(x0, y0, x1, y1, whole(to)),
      value_at(curve, whole(to)),
      whole(end),
      0,
      most,
    )
    line_stays_just_over(x0, y0, x1, y1, from, start, to, end, most, x)
  } else {
    spec level = curve[curve.size - 1].y()
    is_level_after_end(curve, whole(from))
    line_stays_within(from, start, to, end, from, to, level, level + most, x)
  }
}

pub proof fn rises_with_its_points<P: Point>(
  curve: Curve<P>,
  raised: Curve<P>,
  rise: Int,
  x: Ratio,
) {
  require raised.size == curve.size
  require every i, point in curve {
    raised[i].x() == point.x() and raised[i].y() == point.y() + rise
  }

  claim value_at(raised, x) == value_at(curve, x).plus(rise)
}

// A value with `rate` times x added. A curve that falls no faster than that then never falls.
spec fn tilted(value: Ratio, rate: Int, x: Ratio) -> Ratio {
  Ratio { top: value.top * x.bottom + rate * x.top * value.bottom, bottom: value.bottom * x.bottom }
}

proof fn tilted_line_rises(x0: Int, y0: Int, x1: Int, y1: Int, rate: Int, a: Ratio, b: Ratio) {
  require x0 < x1, y0 - y1 <= rate * (x1 - x0), a.is_at_most(b)
  claim tilted(line_at(x0, y0, x1, y1, a), rate, a)
    .is_at_most(tilted(line_at(x0, y0, x1, y1, b), rate, b))

  spec run = x1 - x0
  mul_nonnegative(a.bottom, b.bottom)
  mul_monotonic(
    a.top * b.bottom,
    b.top * a.bottom,
    (y1 - y0 + rate * run) * run * a.bottom * b.bottom,
  )
}

// The curve's value on the piece that ends at this point, or after the last.
spec fn on_piece<P: Point>(curve: Curve<P>, i: Int, x: Ratio) -> Ratio {
  if i <= 0 { return whole(curve[0].y()) }
  if i >= curve.size { return whole(curve[curve.size - 1].y()) }
  line_at(curve[i - 1].x(), curve[i - 1].y(), curve[i].x(), curve[i].y(), x)
}

proof fn tilted_piece_rises<P: Point>(curve: Curve<P>, rate: Int, i: Int, a: Ratio, b: Ratio) {
  require rate >= 0, falls_at_most(curve, rate), a.is_at_most(b)
  claim tilted(on_piece(curve, i, a), rate, a).is_at_most(tilted(on_piece(curve, i, b), rate, b))

  if 0 < i < curve.size {
    tilted_line_rises(curve[i - 1].x(), curve[i - 1].y(), curve[i].x(), curve[i].y(), rate, a, b)
  }
}

proof fn tilted_pieces_rise<P: Point>(
  curve: Curve<P>,
  rate: Int,
  i: Int,
  a: Ratio,
  j: Int,
  b: Ratio,
) {
  require rate >= 0, falls_at_most(curve, rate), 0 <= i <= j <= curve.size
  require if i == j {
    a.is_at_most(b)
  } else {
    a.is_at_most(whole(curve[i].x())) and whole(curve[j - 1].x()).is_at_most(b)
  }

  decreases j - i
  claim tilted(on_piece(curve, i, a), rate, a).is_at_most(tilted(on_piece(curve, j, b), rate, b))

  if i < j {
    spec corner = whole(curve[i].x())
    spec before = tilted(on_piece(curve, i, corner), rate, corner)
    spec after = tilted(on_piece(curve, i + 1, corner), rate, corner)
    tilted_piece_rises(curve, rate, i, a, corner)
    tilted_pieces_rise(curve, rate, i + 1, corner, j, b)
    at_most_chains(tilted(on_piece(curve, i, a), rate, a), before, after)
  }
}

proof fn untilt(at_a: Ratio, at_b: Ratio, rate: Int, most: Int, a: Ratio, b: Ratio) {
  require rate >= 0,
    b.is_at_most(a.plus(most)),
    tilted(at_a, rate, a).is_at_most(tilted(at_b, rate, b))
  claim at_a.is_at_most(at_b.plus(rate * most))

  if not at_a.is_at_most(at_b.plus(rate * most)) {
    mul_monotonic(
      at_b.plus(rate * most).top * at_a.bottom + 1,
      at_a.top * at_b.bottom,
      a.bottom * b.bottom,
    )
  }
}

pub proof fn falls_no_faster<P: Point>(curve: Curve<P>, rate: Int, most: Int, a: Ratio, b: Ratio) {
  require rate >= 0, falls_at_most(curve, rate), b.is_just_over(a, most)
  claim value_at(curve, a).is_at_most(value_at(curve, b).plus(rate * most))

  spec i = curve.find_where(point => a.top < point.x() * a.bottom) else curve.size
  spec j = curve.find_where(point => b.top < point.x() * b.bottom) else curve.size
  if j < i { at_most_chains(whole(curve[j].x()), a, b) }
  prove value_at(curve, a) == on_piece(curve, i, a) and value_at(curve, b) == on_piece(curve, j, b)
  tilted_pieces_rise(curve, rate, i, a, j, b)
  untilt(value_at(curve, a), value_at(curve, b), rate, most, a, b)
}

pub proof fn rounds_within(x: Ratio, low: Int, high: Int) {
  require x.is_within(low, high)
  claim low <= x.down() <= x.up() <= high
}

pub proof fn rounds_to_point<P: Point>(curve: Curve<P>, i: Int) {
  require 0 <= i < curve.size
  claim value_at(curve, whole(curve[i].x())).down() == curve[i].y()
  claim value_at(curve, whole(curve[i].x())).up() == curve[i].y()

  passes_through(curve, i)
}

proof fn compares_as_line<P: Point>(curve: Curve<P>, i: Int, level: Int, x: Int) {
  require 1 <= i < curve.size, curve[i - 1].x() <= x <= curve[i].x()
  claim (value_at(curve, whole(x)).down() < level)
    == ((curve[i].y() - curve[i - 1].y()) * (x - curve[i - 1].x())
      < (level - curve[i - 1].y()) * (curve[i].x() - curve[i - 1].x()))

  spec value = value_at(curve, whole(x))
  spec line = line_at(curve[i - 1].x(), curve[i - 1].y(), curve[i].x(), curve[i].y(), whole(x))
  follows_line(curve, i, whole(x))
  prove (value.down() < level) == not whole(level).is_at_most(value)
  if whole(level).is_at_most(value) { at_most_chains(whole(level), value, line) }
  if whole(level).is_at_most(line) { at_most_chains(whole(level), line, value) }
}

spec fn crossing(x0: Int, y0: Int, x1: Int, y1: Int, level: Int) -> Int {
  opaque
  if y0 < y1 { x0 + ((level - y0) * (x1 - x0)).ceil_div(y1 - y0) } else { x1 }
}

// A line that's below a level at `from` stays so to its end, or to where it crosses that level.
proof fn below_level_on_line<P: Point>(curve: Curve<P>, i: Int, level: Int, from: Int) {
  require 1 <= i < curve.size, curve[i - 1].x() <= from <= curve[i].x()
  require value_at(curve, whole(from)).down() < level

  spec x0 = curve[i - 1].x()
  spec y0 = curve[i - 1].y()
  spec x1 = curve[i].x()
  spec y1 = curve[i].y()
  claim if y1 < level {
    every x in from..=x1 { value_at(curve, whole(x)).down() < level }
  }

  claim if y1 >= level {
    y0 < y1
      and from < crossing(x0, y0, x1, y1, level) <= x1
      and every x in from..crossing(x0, y0, x1, y1, level) {
        value_at(curve, whole(x)).down() < level
      }
  }

  compares_as_line(curve, i, level, from)
  if y1 < level {
    prove every x in from..=x1 { value_at(curve, whole(x)).down() < level } by {
      compares_as_line(curve, i, level, x)
    }
  } else {
    spec cross = crossing(x0, y0, x1, y1, level)
    prove every x in from..cross { value_at(curve, whole(x)).down() < level } by {
      compares_as_line(curve, i, level, x)
      mul_monotonic(x, cross - 1, y1 - y0)
    }
  }
}

proof fn stays_below_after_end<P: Point>(curve: Curve<P>, level: Int, from: Int, to: Int) {
  spec end = max(from, curve[curve.size - 1].x())

  require value_at(curve, whole(end)).down() < level

  claim every x in end..=to { value_at(curve, whole(x)).down() < level }

  is_level_after_end(curve, whole(end))
}
