# Notes

## Open questions
None.

## Rules that must always hold
1. **The fleet adds up.** The expected numbers of trucks at all stations add up to exactly my fleet,
   also as printed.
2. **No truck is lost.** If the shares leaving a station don't total exactly one, my plan is refused.
3. **Exact values.** The chance of falling short counts every distribution of my fleet at its true
   weight. Every figure, row and verdict goes by exact values, however near the target it is, and an
   availability that equals the target meets it. Only what's printed is rounded:
   - The chance of falling short goes up and the availability down, so 0.0000% means never.
   - Expected trucks go to thousandths that keep rule 1, so two like stations may differ by 0.001.
   - How busy the bays are goes to the nearest tenth of a percent, with a half rounded up.
4. **The bottleneck.** I'm shown the station whose bays are busiest, or all that tie for that. It's
   never the road, or a station with unlimited bays.
5. **True mixes.** A mix that I'm shown buys at least one thing, is within my limits, costs exactly
   what my prices add up to, and has the availability that it would have as a listed option.
6. **The recommendation.** What's recommended to me meets my target, and no cheaper listed option or
   mix within my limits does. I'm told that nothing meets it only if nothing does.
   - At equal cost, more availability wins, then an option over a mix, and then the first listed or
     ranked.
   - If my fleet already meets the target, I'm told to buy nothing and shown no mixes, even if an
     option or a mix is free.
7. **The budget.** No option or mix that I'm shown or recommended costs more than my budget, and one
   that costs exactly that stays.
   - The last line says `within the budget` exactly when nothing that the budget pays for meets the
     target and something dearer does.
   - The budget is printed after the bottleneck, even if there's nothing to buy.
   - It excuses no mistake. A faulty option is refused whatever it costs, and too many mixes or too
     dear a one go by the limits alone.
8. **Plain counts.** My plan is refused if a count isn't digits alone, which may have leading zeros.
   The only sign is the single `+` that an option puts before each of its counts.

## Other rules
The report:
- The road is printed first, and then the stations in the plan's order.
- The table of options goes from the cheapest to the dearest. `--exact` has the options in the plan's
  order, and then the same mixes as their table. A table with no rows isn't printed.
- Mixes are ranked by lower cost, then more availability, then fewer trucks, then fewer bays, in the
  order of the `station` lines. The best mix is the first that meets the target or, if none does,
  the first with the most availability.
- The best mix has the last row, however little it gains and however much it costs, and even if an
  option is cheaper. A mix that's ranked before it has a row if its chance of falling short is at
  most nine tenths of the row above's, or for the first row, of the present fleet's.

Numbers, names and lines:
- A count, even the fleet, is from 1 to 4,294,967,295, and a cost from 0 to
  92,233,720,368,547,758.07. Any other number has at most 5,000 digits.
- A cost has no sign, exponent or separator between its thousands, so `290.000` is refused. A price
  and a setup are written as costs are. In a time or a share, which may have more decimals, a point
  is always the decimal point.
- A station's name is one word, in which case matters, and can't be `trucks`.
- Lines end with LF or CR LF. A plan with another line break inside a line, such as a bare CR or
  U+2028, is refused, even if that's in a comment.

A plan is also refused if:
- Trucks can't get from every station to every other.
- The road has fewer bays than the promise, even if an option adds them.
- It gives a station, a route, a thing's price or the budget twice.
- An option adds nothing, or adds bays where they're unlimited.
- A price is for the road, an unknown station or one with unlimited bays.
- Its limits allow too many mixes, or one that would cost more than a cost can be, even if the fleet
  already meets the target.

Time:
- An ordinary priced plan takes under five seconds for up to 300 trucks, and under ten for 500, even
  with a small budget or a target that no mix meets. Larger fleets have no set time.
- A cheap listed option needn't shorten the search for mixes, and things that are free, or nearly so,
  needn't be quick. A listed option over the budget may take as long as it would with no budget.
