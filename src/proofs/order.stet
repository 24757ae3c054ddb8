// Why the stations off the road may be convolved in any order.
part of convolution

// Adding the same station to the same series gives the same series.
proof fn same_next(a: [Station], b: [Station], last: Int, n: Int, tally: Tally) {
  require 0 < last < min(a.size, b.size), n >= 0, a[last] == b[last]
  require every rest in 0..n + 1 {
    weighed(a, last - 1, rest, tally) == weighed(b, last - 1, rest, tally)
  }

  claim weighed(a, last, n, tally) == weighed(b, last, n, tally)
}

// The tally with one more station, as far as it has fewer than `count` trucks.
spec fn with_one(stations: [Station], added: Station, n: Int, tally: Tally, count: Int) -> Int {
  if count <= 0 { return 0 }
  here = count - 1
  elsewhere = if here <= n { total(stations, n - here, tally) } else { 0 }
  with_one(stations, added, n, tally, here) + weight(added, here) * elsewhere
}

// The same with `x` and then `y`.
spec fn with_two(
  stations: [Station],
  x: Station,
  y: Station,
  n: Int,
  tally: Tally,
  x_count: Int,
  y_count: Int,
) -> Int {
  if y_count <= 0 { return 0 }
  here = y_count - 1
  with_two(stations, x, y, n, tally, x_count, here)
    + weight(y, here) * with_one(stations, x, n - here, tally, x_count)
}

proof fn inner_sum_grows(
  stations: [Station],
  x: Station,
  y: Station,
  n: Int,
  tally: Tally,
  here: Int,
  y_count: Int,
) {
  require here >= 0
  claim with_two(stations, x, y, n, tally, 0, y_count) == 0
  claim with_two(stations, x, y, n, tally, here + 1, y_count)
    == with_two(stations, x, y, n, tally, here, y_count)
      + weight(x, here) * with_one(stations, y, n - here, tally, y_count)

  if y_count > 0 { inner_sum_grows(stations, x, y, n, tally, here, y_count - 1) }
}

proof fn sums_swap(
  stations: [Station],
  x: Station,
  y: Station,
  n: Int,
  tally: Tally,
  x_count: Int,
  y_count: Int,
) {
  require x_count >= 0
  claim with_two(stations, x, y, n, tally, x_count, y_count)
    == with_two(stations, y, x, n, tally, y_count, x_count)

  inner_sum_grows(stations, x, y, n, tally, max(x_count - 1, 0), y_count)
  if x_count > 0 { sums_swap(stations, x, y, n, tally, x_count - 1, y_count) }
}

proof fn one_is_partial(stations: [Station], x: Station, n: Int, tally: Tally, count: Int) {
  require stations.size > 0, n >= 0, tally.is_about_road()
  claim with_one(stations, x, n, tally, count)
    == partial(stations + [x], stations.size, n, tally, min(count, n + 1))

  if count > 0 {
    here = count - 1
    one_is_partial(stations, x, n, tally, here)
    if here <= n {
      same_start(stations, stations + [x], stations.size - 1, n - here, tally)
    }
  }
}

proof fn two_are_partial(
  stations: [Station],
  x: Station,
  y: Station,
  n: Int,
  tally: Tally,
  count: Int,
) {
  require stations.size > 0, 0 <= count <= n + 1, tally.is_about_road()
  claim with_two(stations, x, y, n, tally, n + 1, count)
    == partial(stations + [x] + [y], stations.size + 1, n, tally, count)

  if count > 0 {
    here = count - 1
    two_are_partial(stations, x, y, n, tally, here)
    one_is_partial(stations, x, n - here, tally, n + 1)
    weighed_is_partial(stations + [x], stations.size, n - here, tally)
    same_start(stations + [x], stations + [x] + [y], stations.size, n - here, tally)
  }
}

proof fn last_two_swap(stations: [Station], x: Station, y: Station, n: Int, tally: Tally) {
  require stations.size > 0, n >= 0, tally.is_about_road()
  claim total(stations + [x] + [y], n, tally) == total(stations + [y] + [x], n, tally)

  weighed_is_partial(stations + [x] + [y], stations.size + 1, n, tally)
  two_are_partial(stations, x, y, n, tally, n + 1)
  sums_swap(stations, x, y, n, tally, n + 1, n + 1)
  two_are_partial(stations, y, x, n, tally, n + 1)
}

proof fn same_last(a: [Station], b: [Station], added: Station, n: Int, tally: Tally) {
  require a.size == b.size, a.size > 0, n >= 0
  require every rest in 0..n + 1 { total(a, rest, tally) == total(b, rest, tally) }
  claim total(a + [added], n, tally) == total(b + [added], n, tally)

  last = a.size - 1
  prove every rest in 0..n + 1 {
    weighed(a + [added], last, rest, tally) == weighed(b + [added], last, rest, tally)
  } by {
    same_start(a, a + [added], last, rest, tally)
    same_start(b, b + [added], last, rest, tally)
  }

  same_next(a + [added], b + [added], a.size, n, tally)
}

proof fn moves_last(before: [Station], moved: Station, after: [Station], n: Int, tally: Tally) {
  require before.size > 0, n >= 0, tally.is_about_road()
  decreases after.size
  claim total(before + [moved] + after, n, tally) == total(before + after + [moved], n, tally)

  if after.last() is some(last) {
    between = after[..after.size - 1]
    prove every rest in 0..n + 1 {
      total(before + [moved] + between, rest, tally)
        == total(before + between + [moved], rest, tally)
    } by {
      moves_last(before, moved, between, rest, tally)
    }

    same_last(before + [moved] + between, before + between + [moved], last, n, tally)
    last_two_swap(before + between, moved, last, n, tally)
  }
}

proof fn any_order(road: Station, a: [Station], b: [Station], n: Int, tally: Tally) {
  require is_permutation(a, b), n >= 0, tally.is_about_road()
  decreases b.size
  claim total([road] + a, n, tally) == total([road] + b, n, tally)

  if b.last() is some(last) {
    if a.find(last) is some(at) {
      a_rest = a[..at] + a[at + 1..]
      b_rest = b[..b.size - 1]
      prove every rest in 0..n + 1 {
        total([road] + a_rest, rest, tally) == total([road] + b_rest, rest, tally)
      } by {
        any_order(road, a_rest, b_rest, rest, tally)
      }

      same_last([road] + a_rest, [road] + b_rest, last, n, tally)
      moves_last([road] + a[..at], last, a[at + 1..], n, tally)
    }
  }
}
