# Spare Trucks and Repair Bays

`spare-trucks` is a command for the planner of a leased fleet. You've promised your customers a number
of working trucks, but at any moment some trucks are waiting for inspection, repair or cleaning. You
describe the fleet and its stations in a short text file, the *plan*. The command tells you the chance
of falling short of the promise, which station is the bottleneck, and the cheapest purchase of spare
trucks or extra bays that meets your target.

You can rely on it to calculate exactly, with no sampling, and to round only what it prints. The
answers describe a model in which service times are *memoryless*: how long a truck has been in a bay
says nothing about how much longer it will stay. The [last section](#what-is-proved-and-what-is-only-tested)
says how far the program has been checked.

## Running it
With the Stet toolchain installed, run these in the project's folder. The first builds the command and
checks its proofs and tests, which can take a couple of minutes. The second reports on the example plan.

    stet release -o out/spare-trucks
    out/spare-trucks examples/depot.plan

The report is:

    Promise: 20 on road, from a fleet of 24
    Chance of falling short: 24.2450%
    Availability: 75.7550%, which misses the target of 95%

    Station     Bays  Expected trucks  Bays busy
    road          20           20.942      96.9%
    inspection     1            0.314      24.0%
    workshop       2            2.649      72.1%
    wash           1            0.095       8.7%
    Total                      24.000

    Bottleneck: workshop

    Option                                    Cost  Falls short  Availability  Target
    1 bay at workshop                   120,000.00      8.5522%      91.4478%  missed
    2 spare trucks                      170,000.00     12.9247%      87.0753%  missed
    1 spare truck + 1 bay at workshop   205,000.00      4.3021%      95.6979%  met
    2 spare trucks + 1 bay at workshop  290,000.00      2.1488%      97.8512%  met
    1 spare truck + 2 bays at workshop  325,000.00      2.2692%      97.7308%  met
    5 spare trucks                      425,000.00      5.1792%      94.8208%  missed

    Recommended: 1 spare truck + 1 bay at workshop, for 205,000.00

The *availability* is the share of the time in which the promise is kept. This fleet keeps it about
76% of the time, and the cheapest listed way to reach 95% is one more truck and one more workshop bay.

With no file, or `-`, the command reads standard input. `--exact` adds the results as fractions. It
exits with 0 after any report, 1 if the plan is refused, 2 if the command line is wrong or the plan
can't be read, and 3 if the report couldn't be written. A closed pipe ends it with 141, and running
out of memory with 102.

## The plan
A *station* is any place where trucks spend time, including the road, and each of its *bays* serves one
truck at a time. Lines may come in any order, and `#` begins a comment.
[examples/depot.plan](examples/depot.plan) is a whole plan.

| Line | Meaning |
|-|-|
| `fleet 24` | The trucks that you own. |
| `promise 20 on road` | The trucks that should be working, and the station where they work. |
| `target 95%` | The availability that you need: the long-run share of the time in which at least the promised number of trucks is on the road. |
| `station workshop bays 2 time 2.5d` | A station's bays, or `unlimited`, and its average service time in `min`, `h` or `d` (24 hours). |
| `route inspection -> workshop 40%` | The share of the trucks leaving one station that go to another, or back to the same one. |
| `option cost 205000 trucks +1 workshop +1` | An expansion: its cost, with up to two decimals, and the trucks and bays that it adds. List as many as you like. |
| `price workshop 120000 up to 3 setup 40000` | The price of each extra bay at a station off the road, or with `price trucks`, of each spare truck. The limit is from 1 to 500. `setup` is optional, and is paid once if any are bought. |
| `budget 250000` | The most that you can spend, written as a cost is. It's optional, and may be 0. |

A count is digits alone. The only sign is the single `+` that an option puts before each of its counts.

A share is written as `40%`, `0.4` or `2/5`. The shares leaving each station have to total exactly
one, so write thirds as `1/3`. The road's time is how long a truck works before it comes in. If the
road has as many bays as trucks are promised, spares stand by without wearing, and count as being on
the road. If it has `unlimited` bays, they're all driven.

## Mixes
If you give prices, the command puts purchases together for you. A *mix* is some number of each priced
thing, from none up to its limit, and your limits may allow up to 20,000 mixes. Listed options are
never combined with each other or with a mix, and the recommendation is the cheapest of both kinds
that meets the target. Replace the example's `option` lines with:

    price trucks 85000 up to 10
    price workshop 120000 up to 3 setup 40000

The report then ends with:

    Mix                                      Cost  Falls short  Availability  Target
    1 spare truck                       85,000.00     17.6544%      82.3456%  missed
    1 bay at workshop                  160,000.00      8.5522%      91.4478%  missed
    1 spare truck + 1 bay at workshop  245,000.00      4.3021%      95.6979%  met

    Recommended: 1 spare truck + 1 bay at workshop, for 245,000.00

The table shows what each further sum buys. Each row cuts the chance of falling short by at least a
tenth, except that the last is always the best mix: the cheapest that meets the target or, if none
does, the cheapest with the most availability. [NOTES.md](NOTES.md) has the rules for ties.

## Budget
With a budget, every option and mix that costs more, counting its setup, is left out of the tables,
`--exact` and the recommendation. The table of mixes then ends with the best that you can pay for. Add
`budget 200000` to the prices above, and the report ends with:

    Budget: 200,000.00

    Mix                      Cost  Falls short  Availability  Target
    1 spare truck       85,000.00     17.6544%      82.3456%  missed
    1 bay at workshop  160,000.00      8.5522%      91.4478%  missed

    No listed option or priced mix within the budget meets the target

That line says `within the budget` only if something dearer does meet the target. Without those
words, no budget would be enough for what the plan lists and prices.

## Time
Time grows with the cube of the fleet. A depot with five stations and three options takes a few
hundredths of a second for 100 trucks, 2 seconds for 1,000 and over a minute for 3,000. Unlimited
bays off the road cost more: one such station makes that 14 seconds for 1,000 trucks, and over a
minute for 2,000. So do more stations and longer numbers: 1,000 trucks at 20 stations take about 15
seconds, and shares with 15 decimals take ten times as long as shares with two.

Mixes share most of their work, and the search ends with the cheapest that meets the target. These are
the times for the depot in [test/timed_depots.sh](test/timed_depots.sh), with its bays in step with its fleet. It has
five stations, one of them unlimited, and its prices for trucks and three kinds of bay allow 19,763
mixes.

| Trucks | Plan | Seconds | Memory |
|-:|-|-:|-:|
| 120 | No mix meets the target, with no budget or a budget of 0 | 0.7 | 85 MB |
| 300 | The answer is 10 trucks and 3 bays, or is over the budget | 0.8 | 90 MB |
| 500 | The answer is 10 trucks and 4 bays, or is over the budget, or there's none | 2 | 220 MB |
| 1,000 | The answer is 14 trucks and 3 bays, or there's none | 21 | 590 MB |

What's over the budget is only solved if nothing within it meets the target, to find out whether more
money would help. So a budget that's too small saves no time. A thing that's free or nearly so is tried
in every amount: at 120 trucks, free wash bays or free trucks up to 500 take under a second.

**These can still take minutes,** and nothing is printed until the end:
- A fleet of well over 1,000. The priced depot above takes nearly 4 minutes and 1 GB for 2,000 trucks.
- A search that goes through many thousands of choices of bays, which take far longer than choices of
  trucks. If only that depot's three kinds of bay are priced, each up to 26, and no mix meets the
  target, it takes 5 seconds for 120 trucks and 4 minutes for 500.
- Listed options that add thousands of trucks, or many options for a large fleet. Each is solved on
  its own, and may be even if it's over the budget.

## What is proved, and what is only tested
Once your plan has been read, you can rely on the figures that are worked out from it and on the
choice of what to buy, because those are proved. Reading the plan, and putting the results into the
report's lines and tables, are only tested. Nothing checks that your fleet behaves like the model.

### What is proved
*Proved* means that Stet's prover has checked a statement for every possible plan, and not just for
examples. The proofs cover runs that finish normally, and take the claims of Stet's standard library
on trust, including its arithmetic on large numbers.

**The figures.** The chance of falling short, the expected trucks and how busy the bays are count every
way in which the fleet can be spread over the stations. Each way counts in proportion to its
likelihood by the standard formula for such networks of queues, which is Gordon and Newell's, with
your plan's bays, times and shares. The check on those shares fails exactly when the ones leaving some
station don't total one. A station counts as the bottleneck exactly when it's off the road, has
limited bays, and no other such station's bays are busier.

**The rounding.** The expected numbers of trucks add up to exactly the fleet. So do their printed
digits, and each is less than 0.001 from its exact value. Rounding never makes a chance of falling
short look smaller or an availability larger, and changes them by less than 0.0001%. Whether something
meets the target goes by its exact availability, and one that equals the target meets it.

**The recommendation.** You're advised to buy nothing exactly when the fleet already meets the target.
Anything that's recommended meets it, and no cheaper listed option or mix within your limits does.
None of the same cost has more availability. If there's still a tie, a listed option beats a mix, and
an earlier option beats a later one. The advice is that nothing meets the target only if no listed
option or mix does, at any cost.

**The options and mixes.** Each is judged with just the trucks and bays that it adds. A mix that's
shown is within your limits, buys something, and costs exactly what your prices add up to. The search
finds the best mix that you can pay for, as described under Mixes. Although mixes share their work,
each gets the availability that it would have as a listed option. What's proved of an option or a mix
that wasn't solved on its own supposes that solving it that way would finish too.

**The budget.** Nothing that's shown or recommended costs more than the budget, and every listed option
that costs no more is kept. The advice is that nothing within the budget meets the target only if
that's so, and something dearer does.

### What is checked on every run
Two steps aren't proved, so the program checks their results, and stops with an error and no report if
one is wrong. The first works out how often each station is visited, and its check is that as many
trucks reach each station as leave it. The second finds a common divisor to shorten large numbers, and
its check is that dividing leaves no remainder. The proofs about the figures rest on these checks.

### What is only tested
Reading the plan is only tested, and so is refusing it for anything but the totals of its shares. So
is writing the report: putting each result in its place, naming the bottleneck, wording the last line,
and printing the target, budget, costs, totals, busy bays and exact fractions. In the table of mixes,
it's only tested which mixes get a row before the best, which one wins a tie in both cost and
availability, and that the best comes last. It's also only tested that a run finishes without an
internal error, how long it takes, and its exit code.

That Gordon and Newell's formula gives the long-run chances is their theorem, which isn't proved here.
The tests solve small random plans without it, by following single trucks from station to station in
exact arithmetic, and compare every line of the report. They put the target at an availability or a
hair to either side, and with prices they solve and rank every mix. For larger fleets, they compare
the table of mixes with solving each mix on its own. The scripts in [test/](test) time the priced depot
under Time with up to 500 trucks, and eight random ones like it.

## For a programmer
[NOTES.md](NOTES.md) has the rules to keep. src/main.stet reads a plan with plan_file.stet and prints
what report.stet writes. The figures come from circulation.stet, which uses Buzen's convolution in
convolution.stet, and the recommendation comes from advice.stet, which finds mixes with search.stet.
Claims stand at the top of their functions, and the lemmas that prove them are in src/proofs. Each
module's tests are beside it, and src/end_to_end tests whole reports. To check a change, run
`stet prove --thorough` and then `stet test --thorough --scripts`.
