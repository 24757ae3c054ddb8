# Notes

## Open questions
None.

## Rules that must always hold
1. The expected numbers of trucks at all stations add up to exactly my fleet, also as printed.
2. If the shares leaving a station don't total exactly one, my plan is refused.
3. What's recommended to me meets my availability target.
4. No cheaper listed option or mix within my limits meets the target, and I'm told that nothing
   meets it only if nothing does.
5. The chance of falling short counts every distribution of my fleet at its true weight, and
   rounding never makes it look smaller. Every figure, row and verdict goes by exact values, however
   near the target it is.
6. The bottleneck that I'm shown is the station off the road whose bays are busiest.
7. A mix that I'm shown is within my limits, costs exactly what my prices add up to, and has the
   availability that it would have as a listed option.
8. No option or mix that I'm shown or recommended costs more than my budget.
9. A plan without a budget gets the same report as it did before there were budgets, and as quickly.
10. My plan is refused if a count isn't digits alone, which may have leading zeros. The only sign is
    the single `+` that an option puts before each of its counts.

## Other rules
- The road's bays decide whether spares wear. Trucks beyond its bays stand by, and don't.
- Availability is the long-run share of time in which at least the promised number of trucks is on
  the road.
- Neither the road nor a station with unlimited bays is ever the bottleneck.
- Listed options are alternatives. They're never combined with each other, or with a mix.
- A road with fewer bays than the promise is refused, even if an option adds them.
- A fleet may be as large as any other count.
- An availability that equals the target meets it.
- A fleet that already meets the target is told to buy nothing, even if an option or a mix is free,
  and is shown no mixes.
- The recommendation is the cheapest listed option or mix that meets the target. At equal cost, more
  availability wins, then an option over a mix, and then the first listed or ranked.
- A mix buys from none up to the limit of each priced thing, and at least one thing in all. A setup
  is paid once if any of its thing is bought.
- Mixes are ranked by lower cost, then more availability, then fewer trucks, then fewer bays, in the
  order of the `station` lines. The best mix is the first that meets the target or, if none does,
  the first with the most availability.
- The table of mixes ends with the best, however little it gains and however much it costs, and even
  if an option is cheaper. When nothing meets the target, that row shows the most that the limits and
  the budget can buy.
- A mix that's ranked before the best has a row if its exact chance of falling short is at most nine
  tenths of the row above's, or for the first row, of the present fleet's. `--exact` has the same
  rows, after the options.
- A budget is written as a cost is, may be 0, and is refused if it's given twice. It's printed after
  the bottleneck, even if there's nothing to buy.
- An option or a mix that costs more than the budget, counting its setup, is left out, and one that
  costs exactly the budget stays. The tables, `--exact` and the recommendation go by what's left, so
  the best mix is the best that the budget pays for. A table with no rows isn't printed.
- The last line says `within the budget` exactly when nothing that the budget pays for meets the
  target and something dearer does. To find that out, a listed option over the budget may take as
  long as it would with no budget.
- A budget excuses no mistake. A faulty option is refused whatever it costs, and too many mixes or
  too dear a one go by the limits alone.
- An ordinary priced plan takes under five seconds for up to 300 trucks, and under ten for 500, even
  with a small budget or a target that no mix meets. Larger fleets have no set time.
- A cheap listed option needn't shorten the search for mixes, and things that are free, or nearly so,
  needn't be quick.
- A price is refused if it repeats a thing, has a limit that isn't from 1 to 500, or is for the road,
  an unknown station or one with unlimited bays. Its amounts are written as costs are.
- A plan is refused if its limits allow more than 20,000 mixes, or if a mix would cost more than a
  cost can be, even if the fleet already meets the target.
- The chance of falling short is printed rounded up and the availability rounded down, so 0.0000%
  means never. Verdicts use the exact values.
- Expected trucks are printed to thousandths that add up to the fleet, so two like stations may
  differ by 0.001.
- How busy the bays are is printed to the nearest tenth of a percent, with a half rounded up.
- The road is printed first, and then the stations in the plan's order. The options' table goes from
  the cheapest to the dearest, and `--exact` has them in the plan's order.
- Stations that tie as the bottleneck are all named.
- A plan is refused unless trucks can get from every station to every other.
- A route or a station that's listed twice is refused, and so is an option that adds nothing, or
  adds bays where they're unlimited.
- Lines end with LF or CR LF. A plan with another line break inside a line, such as a bare CR or
  U+2028, is refused, even if that's in a comment.
- A station's name is one word, in which case matters, and can't be `trucks`.
- A cost has no sign, exponent or separator between its thousands, so `290.000` is refused. In a time
  or a share, which may have more decimals, a point is always the decimal point.
- A count is from 1 to 4,294,967,295, and a cost from 0 to 92,233,720,368,547,758.07. Any other number
  has at most 5,000 digits.
