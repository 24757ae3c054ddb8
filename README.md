# Spare Trucks and Repair Bays

`spare-trucks` works out how a leased fleet circulates through road, workshop and wash. It prints the
chance of having fewer trucks on the road than were promised, the bottleneck, and the cheapest listed
expansion or priced mix that keeps the promise. It assumes memoryless service times, and weighs every
distribution of the fleet by Buzen's convolution, in exact arithmetic.

    stet release -o out/spare-trucks
    out/spare-trucks examples/depot.plan

That prints:

    Promise: 20 on road, from a fleet of 24
    Chance of falling short: 24.2450%
    Availability: 75.7550%, which misses the target of 95%

    Station     Bays  Expected trucks  Bays busy
    road          20           20.942      96.9%
    inspection     1            0.314      24.0%
    workshop       2            2.649      72.1%
    wash           1            0.095       8.7%
    Total                      24.000

    Bottleneck: workshop

    Option                                    Cost  Falls short  Availability  Target
    1 bay at workshop                   120,000.00      8.5522%      91.4478%  missed
    2 spare trucks                      170,000.00     12.9247%      87.0753%  missed
    1 spare truck + 1 bay at workshop   205,000.00      4.3021%      95.6979%  met
    2 spare trucks + 1 bay at workshop  290,000.00      2.1488%      97.8512%  met
    1 spare truck + 2 bays at workshop  325,000.00      2.2692%      97.7308%  met
    5 spare trucks                      425,000.00      5.1792%      94.8208%  missed

    Recommended: 1 spare truck + 1 bay at workshop, for 205,000.00

With no file, or `-`, it reads standard input. `--exact` adds the results as fractions. It exits with
0 after any report, 1 if the plan is refused, 2 if the command line is wrong or the plan can't be
read, and 3 if the report couldn't be written. A closed pipe ends it with 141, and running out of
memory with 102.

## The plan
Lines may come in any order, and `#` begins a comment. [examples/depot.plan](examples/depot.plan) is a
whole plan.

| Line | Meaning |
|-|-|
| `fleet 24` | The trucks that you own. |
| `promise 20 on road` | The trucks that should be working, and the station where they work. |
| `target 95%` | The availability that you need: the long-run share of the time in which at least the promised number of trucks is on the road. |
| `station workshop bays 2 time 2.5d` | A station's bays, or `unlimited`, and its average service time in `min`, `h` or `d` (24 hours). |
| `route inspection -> workshop 40%` | The share of the trucks leaving one station that go to another, or back to the same one. |
| `option cost 205000 trucks +1 workshop +1` | An expansion: its cost, with up to two decimals, and the trucks and bays that it adds. List as many as you like. |
| `price workshop 120000 up to 3 setup 40000` | The price of each extra bay at a station off the road, or with `price trucks`, of each spare truck. The limit is from 1 to 500. `setup` is optional, and is paid once if any are bought. |
| `budget 250000` | The most that you can spend, written as a cost is. It's optional, and may be 0. |

A count is digits alone. The only sign is the single `+` that an option puts before each of its counts.

A share is written as `40%`, `0.4` or `2/5`. The shares leaving each station have to total exactly
one, so write thirds as `1/3`. The road's time is how long a truck works before it comes in. If the
road has as many bays as trucks are promised, spares stand by without wearing, and count as being on
the road. If it has `unlimited` bays, they're all driven.

## Mixes
With prices, it finds the cheapest mix of trucks and bays within your limits, which may allow up to
20,000 mixes. Listed options are never combined with each other or with a mix, and the recommendation
is the cheapest of both kinds that meets the target. Replace the example's options with:

    price trucks 85000 up to 10
    price workshop 120000 up to 3 setup 40000

The report then ends with:

    Mix                                      Cost  Falls short  Availability  Target
    1 spare truck                       85,000.00     17.6544%      82.3456%  missed
    1 bay at workshop                  160,000.00      8.5522%      91.4478%  missed
    1 spare truck + 1 bay at workshop  245,000.00      4.3021%      95.6979%  met

    Recommended: 1 spare truck + 1 bay at workshop, for 245,000.00

The table shows what each further sum buys. Each row cuts the chance of falling short by at least a
tenth, except that the last is always the best mix: the cheapest that meets the target or, if none
does, the cheapest with the most availability. [NOTES.md](NOTES.md) has the rules for ties.

## Budget
With a budget, every option and mix that costs more, counting its setup, is left out of the tables,
`--exact` and the recommendation. The table of mixes then ends with the best that you can pay for. Add
`budget 200000` to the prices above, and the report ends with:

    Budget: 200,000.00

    Mix                      Cost  Falls short  Availability  Target
    1 spare truck       85,000.00     17.6544%      82.3456%  missed
    1 bay at workshop  160,000.00      8.5522%      91.4478%  missed

    No listed option or priced mix within the budget meets the target

That line says `within the budget` only if something dearer does meet the target. Without those
words, no budget would be enough for what the plan lists and prices.

## Time
Time grows with the cube of the fleet. A depot with five stations and three options takes a few
hundredths of a second for 100 trucks, 2 seconds for 1,000 and over a minute for 3,000. Unlimited
bays off the road cost more: one such station makes that 14 seconds for 1,000 trucks, and over a
minute for 2,000. So do more stations and longer numbers: 1,000 trucks at 20 stations take about 15
seconds, and shares with 15 decimals take ten times as long as shares with two.

Mixes share most of their work, and the search ends with the cheapest that meets the target. These are
the times for the depot in [test/timed_depots.sh](test/timed_depots.sh), with its bays in step with its fleet. It has
five stations, one of them unlimited, and its prices for trucks and three kinds of bay allow 19,763
mixes.

| Trucks | Plan | Seconds | Memory |
|-:|-|-:|-:|
| 120 | No mix meets the target, with no budget or a budget of 0 | 0.7 | 85 MB |
| 300 | The answer is 10 trucks and 3 bays, or is over the budget | 0.8 | 90 MB |
| 500 | The answer is 10 trucks and 4 bays, or is over the budget, or there's none | 2 | 220 MB |
| 1,000 | The answer is 14 trucks and 3 bays, or there's none | 21 | 590 MB |

What's over the budget is only solved if nothing within it meets the target, to find out whether more
money would help. So a budget that's too small saves no time. A thing that's free or nearly so is tried
in every amount: at 120 trucks, free wash bays or free trucks up to 500 take under a second.

**These can still take minutes,** and nothing is printed until the end:
- A fleet of well over 1,000. The priced depot above takes nearly 4 minutes and 1 GB for 2,000 trucks.
- A search that goes through many thousands of choices of bays, which take far longer than choices of
  trucks. If only that depot's three kinds of bay are priced, each up to 26, and no mix meets the
  target, it takes 5 seconds for 120 trucks and 4 minutes for 500.
- Listed options that add thousands of trucks, or many options for a large fleet. Each is solved on
  its own, and may be even if it's over the budget.

## What's proved, and what's tested
The proofs begin at the plan as it was read, and hold for every run that finishes without a panic.
They cover the results and the advice, but not how those are put together into a report. They rely on
the claims of the standard library and its big integers. A mix's availability means the one that it
would have as a listed option, supposing that solving it that way would finish too.

Proved of the numbers:
- The check on the routing's totals fails exactly when the shares leaving some station don't total one.
- What's solved has the plan's bays, times and shares. That rests on the two checks further down.
- The chance of falling short, the expected trucks and how busy the bays are count every distribution
  of the fleet, each at the weight that Gordon and Newell's formula gives it.
- The expected numbers of trucks at all stations add up to exactly the fleet. So do their printed
  digits, and each is less than 0.001 from its exact value.
- Rounding never makes a chance of falling short look smaller, or an availability larger, and changes
  them by less than 0.0001%.
- A station counts as the bottleneck exactly when it's off the road, has limited bays, and no other
  such station's bays are busier.

Proved of the advice, where a mix is any that your limits allow:
- Each option and mix is judged with just the trucks and bays that it adds.
- Sharing work among the mixes changes no availability, whatever order they come in.
- `meets` or `misses`, and `met` or `missed`, go by the exact availability, as the advice does. An
  availability that equals the target meets it.
- The advice is to buy nothing exactly when the fleet already meets the target.
- What's recommended meets the target, and no cheaper listed option or mix does. None of the same cost
  has more availability. In a tie, a listed option beats a mix, and an earlier option beats a later.
- No option or mix that's shown or recommended costs more than the budget. Every listed option that
  costs no more is kept.
- The advice is that nothing meets the target only if no listed option or mix does, at any cost.
- The advice is that nothing within the budget meets it only if that's so, and something dearer does.
- A mix that's shown is within the limits, buys something, costs exactly what the prices add up to,
  and has the availability that it would have as a listed option.
- The search finds the best mix within any budget: the cheapest that meets the target or, if none
  does, the cheapest with the most availability. None of the same cost has more. Unless that mix is
  recommended, it's only tested that the table of mixes ends with it.

Checked on every run, which panics if one fails:
- As many trucks reach each station as leave it, at the rates of visits that were worked out from the
  routing. The check is proved right, and working out the rates is only tested.
- Reducing a fraction, or the stations' loads, leaves no remainder. The library's `gcd` isn't proved.

Only tested:
- Reading the plan, including its budget, and refusing it for anything but its totals, such as a count
  with a sign, trucks that are stranded, too many mixes or too dear a one.
- Which mixes get a row before the best, and which mix wins a tie in both cost and availability.
- That Gordon and Newell's weights give the long-run chances. That's their theorem.
- Putting each result in its place in the report, and naming the bottleneck.
- Putting the advice into words: what the last line names, and whether it says `within the budget`.
- That a plan without a budget gets the report that it did before there were budgets.
- The printed target, budget, costs, totals and busy bays, the fractions of `--exact`, and the exit codes.
- That a run finishes, how long it takes, and that it doesn't panic.

The tests solve small random plans independently, as a Markov chain in exact arithmetic, and compare
every line of the report with that. Their targets are at an availability, or a hair to either side.
For plans with prices, they solve and rank every mix, and with a budget, they strike out the dearer
rows. For fleets that are too large for the chain, they compare the table of mixes with solving each
on its own. [test/drawn_depots.sh](test/drawn_depots.sh) gives each of eight random depots of up to 500
trucks ten seconds.
