# Notes

## Open questions
- **Do spare trucks wear out while they wait?** SPEC.md doesn't say, so the planner does. With as
  many bays on the road as trucks are promised, spares stand by and don't wear. With unlimited bays,
  every truck on the road is driven. It matters: in the example, it changes the recommendation from
  205,000 to 290,000.
- **What is availability?** It's taken to be the long-run share of time in which at least the
  promised number of trucks is on the road, and not the average share of trucks that work.
- **Can the road be the bottleneck?** No. Its bays are meant to be full, so the bottleneck is the
  busiest of the other stations.
- **Can listed options be combined?** No. They're alternatives, and a planner who wants both trucks
  and bays lists that as one more option. So "no listed option meets the target" may be printed when
  two of them together would.
- **Can a station with unlimited bays be the bottleneck?** No, even if most of the trucks that are
  off the road wait there, so a station that's mostly idle may be named. The alternative is to name
  the one that holds the most trucks.
- **Should a road with fewer bays than the promise be refused if an option adds them?** It is, since
  it's likely a slip. The alternative is to report that it always falls short, and price the options,
  as for a fleet that's too small.
- **How large a fleet has to be solved?** SPEC.md gives no size, so none is refused, and README.md
  gives the times. Some thousands of trucks take minutes, and a slip such as `fleet 240000` takes
  gigabytes within seconds. The alternatives are a limit, or a quicker convolution with new proofs.

## Rules that must always hold
1. The expected numbers of trucks at all stations add up to exactly my fleet, also as printed.
2. If the shares leaving a station don't total exactly one, my plan is refused.
3. An expansion that's recommended to me meets my availability target.
4. No cheaper option that I listed meets the target, and I'm told that none does only if none does.
5. The chance of falling short counts every distribution of my fleet at its true weight, and
   rounding never makes it look smaller or changes a verdict.
6. The bottleneck that I'm shown is the station off the road whose bays are busiest.

## Other rules
- An availability that equals the target meets it.
- A fleet that already meets the target is told to buy nothing, even if an option is free.
- Among options of equal cost, the one with the most availability wins, and then the first listed.
- The chance of falling short is printed rounded up and the availability rounded down, so 0.0000%
  means never. Verdicts use the exact values.
- Expected trucks are printed to thousandths that add up to the fleet, so two like stations may
  differ by 0.001.
- How busy the bays are is printed to the nearest tenth of a percent, with a half rounded up.
- The road is printed first, and then the stations in the plan's order. The table has the options
  from the cheapest to the dearest, and `--exact` has them in the plan's order.
- Stations that tie as the bottleneck are all named.
- A plan is refused unless trucks can get from every station to every other.
- A route or a station that's listed twice is refused, and so is an option that adds nothing, or
  adds bays where they're unlimited.
- Lines end with LF or CR LF. A plan with another line break inside a line, such as a bare CR or
  U+2028, is refused, even if that's in a comment.
- A station's name is one word, in which case matters, and can't be `trucks`.
- A cost has no sign, exponent or separator between its thousands, so `290.000` is refused. In a time
  or a share, which may have more decimals, a point is always the decimal point.
- A count is from 1 to 4,294,967,295, and a cost from 0 to 92,233,720,368,547,758.07. Any other number
  has at most 5,000 digits.
