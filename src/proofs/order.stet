// Why the stations off the road may be convolved in any order.
part of convolution

// A series depends only on the stations that it covers.
proof fn same_start(a: [Station], b: [Station], last: Int, n: Int, tally: Tally) {
  require 0 <= last < min(a.size, b.size), n >= 0, every at in 0..last + 1 { a[at] == b[at] }
  decreases last
  claim weighed(a, last, n, tally) == weighed(b, last, n, tally)

  if last > 0 {
    prove every rest in 0..n + 1 {
      weighed(a, last - 1, rest, tally) == weighed(b, last - 1, rest, tally)
    } by {
      same_start(a, b, last - 1, rest, tally)
    }

    same_next(a, b, last, n, tally)
  }
}

// Adding the same station to the same series gives the same series.
proof fn same_next(a: [Station], b: [Station], last: Int, n: Int, tally: Tally) {
  require 0 < last < min(a.size, b.size), n >= 0, a[last] == b[last]
  require every rest in 0..n + 1 {
    weighed(a, last - 1, rest, tally) == weighed(b, last - 1, rest, tally)
  }

  claim weighed(a, last, n, tally) == weighed(b, last, n, tally)

  same_partial(a, b, last, n, tally, n + 1)
  weighed_is_partial(a, last, n, tally)
  weighed_is_partial(b, last, n, tally)
}

proof fn same_partial(a: [Station], b: [Station], last: Int, n: Int, tally: Tally, count: Int) {
  require 0 < last < min(a.size, b.size), count <= n + 1, a[last] == b[last]
  require every rest in 0..n + 1 {
    weighed(a, last - 1, rest, tally) == weighed(b, last - 1, rest, tally)
  }

  claim partial(a, last, n, tally, count) == partial(b, last, n, tally, count)

  if count > 0 { same_partial(a, b, last, n, tally, count - 1) }
}
