part of curve

proof fn points_are_sorted<P: Point>(curve: Curve<P>) {
  claim every j in 0..curve.size {
    every i in 0..j { curve[i].x() < curve[j].x() }
  }
}

// A straight line stays within any bounds that hold on both sides.
proof fn line_stays_within(
  x0: Int,
  y0: Int,
  x1: Int,
  y1: Int,
  from: Int,
  to: Int,
  low: Int,
  high: Int,
  x: Ratio,
) {
  require x0 < x1, x.is_within(from, to)
  require line_at(x0, y0, x1, y1, whole(from)).is_within(low, high)
  require line_at(x0, y0, x1, y1, whole(to)).is_within(low, high)
  claim line_at(x0, y0, x1, y1, x).is_within(low, high)

  spec at_from = line_at(x0, y0, x1, y1, whole(from)).top
  spec at_to = line_at(x0, y0, x1, y1, whole(to)).top
  mul_monotonic(low * (x1 - x0), at_from, x.bottom)
  mul_monotonic(low * (x1 - x0), at_to, x.bottom)
  mul_monotonic(at_from, high * (x1 - x0), x.bottom)
  mul_monotonic(at_to, high * (x1 - x0), x.bottom)
  if y0 <= y1 {
    mul_monotonic(from * x.bottom, x.top, y1 - y0)
    mul_monotonic(x.top, to * x.bottom, y1 - y0)
  } else {
    mul_monotonic(from * x.bottom, x.top, y0 - y1)
    mul_monotonic(x.top, to * x.bottom, y0 - y1)
  }
}

proof fn extremes_are_at_ends_or_points<P: Point>(
  curve: Curve<P>,
  from: Int,
  to: Int,
  low: Int,
  high: Int,
  x: Ratio,
) {
  require x.is_within(from, to)
  require value_at(curve, whole(from)).is_within(low, high)
  require value_at(curve, whole(to)).is_within(low, high)
  require every point in curve {
    if from < point.x() <= to { low <= point.y() <= high }
  }

  claim value_at(curve, x).is_within(low, high)

  points_are_sorted(curve)
  if curve.find_where(point => x.top < point.x() * x.bottom) is some(next) {
    prove from < curve[next].x()
    if next > 0 {
      spec x0 = curve[next - 1].x()
      spec y0 = curve[next - 1].y()
      spec x1 = curve[next].x()
      spec y1 = curve[next].y()
      prove x0 <= to
      prove line_at(x0, y0, x1, y1, whole(max(from, x0))).is_within(low, high)

      prove line_at(x0, y0, x1, y1, whole(min(to, x1))).is_within(low, high)
      line_stays_within(x0, y0, x1, y1, max(from, x0), min(to, x1), low, high, x)
    }
  }
}
