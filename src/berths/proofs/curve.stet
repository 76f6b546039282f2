part of curve

pub proof fn points_are_sorted<P: Point>(curve: Curve<P>) {
  claim every j in 0..curve.size {
    every i in 0..j { curve[i].x() < curve[j].x() }
  }
}

// A straight line stays within any bounds that hold on both sides.
pub proof fn line_stays_within(
  x0: Int,
  y0: Int,
  x1: Int,
  y1: Int,
  from: Int,
  to: Int,
  low: Int,
  high: Int,
  x: Ratio,
) {
  require x0 < x1, x.is_within(from, to)
  require line_at(x0, y0, x1, y1, whole(from)).is_within(low, high)
  require line_at(x0, y0, x1, y1, whole(to)).is_within(low, high)
  claim line_at(x0, y0, x1, y1, x).is_within(low, high)

  spec at_from = line_at(x0, y0, x1, y1, whole(from)).top
  spec at_to = line_at(x0, y0, x1, y1, whole(to)).top
  mul_monotonic(low * (x1 - x0), at_from, x.bottom)
  mul_monotonic(low * (x1 - x0), at_to, x.bottom)
  mul_monotonic(at_from, high * (x1 - x0), x.bottom)
  mul_monotonic(at_to, high * (x1 - x0), x.bottom)
  if y0 <= y1 {
    mul_monotonic(from * x.bottom, x.top, y1 - y0)
    mul_monotonic(x.top, to * x.bottom, y1 - y0)
  } else {
    mul_monotonic(from * x.bottom, x.top, y0 - y1)
    mul_monotonic(x.top, to * x.bottom, y0 - y1)
  }
}

proof fn extremes_are_at_ends_or_points<P: Point>(
  curve: Curve<P>,
  from: Int,
  to: Int,
  low: Int,
  high: Int,
  x: Ratio,
) {
  require x.is_within(from, to)
  require value_at(curve, whole(from)).is_within(low, high)
  require value_at(curve, whole(to)).is_within(low, high)
  require every point in curve {
    if from < point.x() <= to { low <= point.y() <= high }
  }

  claim value_at(curve, x).is_within(low, high)

  points_are_sorted(curve)
  if curve.find_where(point => x.top < point.x() * x.bottom) is some(next) {
    prove from < curve[next].x()
    if next > 0 {
      spec x0 = curve[next - 1].x()
      spec y0 = curve[next - 1].y()
      spec x1 = curve[next].x()
      spec y1 = curve[next].y()
      prove x0 <= to
      prove line_at(x0, y0, x1, y1, whole(max(from, x0))).is_within(low, high)

      prove line_at(x0, y0, x1, y1, whole(min(to, x1))).is_within(low, high)
      line_stays_within(x0, y0, x1, y1, max(from, x0), min(to, x1), low, high, x)
    }
  }
}

pub proof fn at_most_chains(a: Ratio, b: Ratio, c: Ratio) {
  require a.is_at_most(b), b.is_at_most(c)
  claim a.is_at_most(c)

  mul_monotonic(a.top * b.bottom, b.top * a.bottom, c.bottom)
  mul_monotonic(b.top * c.bottom, c.top * b.bottom, a.bottom)
  if a.top * c.bottom > c.top * a.bottom {
    mul_monotonic(c.top * a.bottom + 1, a.top * c.bottom, b.bottom)
  }
}

pub proof fn just_over_chains(a: Ratio, b: Ratio, c: Ratio, first: Int, second: Int) {
  require b.is_just_over(a, first), c.is_just_over(b, second)
  claim c.is_just_over(a, first + second)

  at_most_chains(a, b, c)
  at_most_chains(c, b.plus(second), a.plus(first + second))
}

// A curve follows each of its lines, at both ends too.
proof fn follows_line<P: Point>(curve: Curve<P>, i: Int, x: Ratio) {
  require 1 <= i < curve.size, x.is_within(curve[i - 1].x(), curve[i].x())
  claim value_at(curve, x)
    .equals(line_at(curve[i - 1].x(), curve[i - 1].y(), curve[i].x(), curve[i].y(), x))

  points_are_sorted(curve)
  prove every j in 0..i { curve[j].x() * x.bottom <= x.top } by {
    mul_monotonic(curve[j].x(), curve[i - 1].x(), x.bottom)
  }

  if x.top == curve[i].x() * x.bottom and i + 1 < curve.size {
    mul_monotonic(curve[i].x() + 1, curve[i + 1].x(), x.bottom)
  }
}

pub proof fn is_level_after_end<P: Point>(curve: Curve<P>, x: Ratio) {
  require curve[curve.size - 1].x() * x.bottom <= x.top
  claim value_at(curve, x) == whole(curve[curve.size - 1].y())

  points_are_sorted(curve)
  prove every j in 0..curve.size { curve[j].x() * x.bottom <= x.top } by {
    mul_monotonic(curve[j].x(), curve[curve.size - 1].x(), x.bottom)
  }
}

pub proof fn passes_through<P: Point>(curve: Curve<P>, i: Int) {
  require 0 <= i < curve.size
  claim value_at(curve, whole(curve[i].x())).equals(whole(curve[i].y()))

  points_are_sorted(curve)
}

proof fn line_stays_just_over(
  x0: Int,
  y0: Int,
  x1: Int,
  y1: Int,
  from: Int,
  start: Int,
  to: Int,
  end: Int,
  x: Ratio,
) {
  require x0 < x1, from < to, x.is_within(from, to)
  require whole(start).is_just_over(line_at(x0, y0, x1, y1, whole(from)), 1)
  require whole(end).is_just_over(line_at(x0, y0, x1, y1, whole(to)), 1)
  claim line_at(from, start, to, end, x).is_just_over(line_at(x0, y0, x1, y1, x), 1)

  spec run = x1 - x0
  spec over_start = start * run - line_at(x0, y0, x1, y1, whole(from)).top
  spec over_end = end * run - line_at(x0, y0, x1, y1, whole(to)).top
  spec ahead = to * x.bottom - x.top
  spec behind = x.top - from * x.bottom
  mul_nonnegative(over_start, ahead)
  mul_nonnegative(over_end, behind)
  mul_monotonic(over_start, run, ahead)
  mul_monotonic(over_end, run, behind)
  mul_nonnegative(over_start * ahead + over_end * behind, x.bottom)
  mul_monotonic(over_start * ahead + over_end * behind, run * (ahead + behind), x.bottom)
}

// Where a curve is straight, a line that's just over it at both ends is just over it between them.
pub proof fn chord_stays_just_over<P: Point>(
  curve: Curve<P>,
  from: Int,
  start: Int,
  to: Int,
  end: Int,
  x: Ratio,
) {
  require curve[0].x() <= from < to, x.is_within(from, to)
  require every point in curve { not (from < point.x() < to) }
  require whole(start).is_just_over(value_at(curve, whole(from)), 1)
  require whole(end).is_just_over(value_at(curve, whole(to)), 1)
  claim line_at(from, start, to, end, x).is_just_over(value_at(curve, x), 1)

  if curve.find_where(point => from < point.x()) is some(i) {
    spec x0 = curve[i - 1].x()
    spec y0 = curve[i - 1].y()
    spec x1 = curve[i].x()
    spec y1 = curve[i].y()
    mul_monotonic(x0, from, x.bottom)
    mul_monotonic(to, x1, x.bottom)
    follows_line(curve, i, whole(from))
    follows_line(curve, i, whole(to))
    follows_line(curve, i, x)
    just_over_chains(
      line_at(x0, y0, x1, y1, whole(from)),
      value_at(curve, whole(from)),
      whole(start),
      0,
      1,
    )
    just_over_chains(
      line_at(x0, y0, x1, y1, whole(to)),
      value_at(curve, whole(to)),
      whole(end),
      0,
      1,
    )
    line_stays_just_over(x0, y0, x1, y1, from, start, to, end, x)
    just_over_chains(
      value_at(curve, x),
      line_at(x0, y0, x1, y1, x),
      line_at(from, start, to, end, x),
      0,
      1,
    )
  } else {
    spec level = curve[curve.size - 1].y()
    mul_monotonic(curve[curve.size - 1].x(), from, x.bottom)
    is_level_after_end(curve, whole(from))
    is_level_after_end(curve, whole(to))
    is_level_after_end(curve, x)
    line_stays_within(from, start, to, end, from, to, level, level + 1, x)
  }
}
