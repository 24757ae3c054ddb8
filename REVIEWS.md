# Reviews

## 2027-01-07, at 83dd4a2, after budgets were added
**No bug found.** Three gaps that README.md or NOTES.md already name are listed for the owner.

### What was tried
- 6,000 random plans, against a separate solver in exact fractions that ranks every mix. Every line
  agreed, with `--exact`. They had up to 5 stations and 10 trucks, with tied costs, like stations,
  free things, setups, extra bays on the road, promises above the fleet and stations named like
  keywords. Targets were at an availability or a hair off, and budgets at a cost or a cent off.
- The 16 given cases, and README.md's example of a budget. All match.
- About 90 odd amounts, shares, times, names, line endings and command lines, 6,000 garbled plans,
  and a plan cut short at every byte. None panicked. A plan given twice, and a report given as a
  plan, are refused. A link, a folder, a full disk and a closed pipe do what they should.
- 1,000 trucks at 20 stations, 100 at 50 stations, 5,000 options and 19,763 mixes. None was slower
  than README.md leads one to expect.

### For the owner to decide
1. **A small budget can mean minutes of waiting for one row.** Take the first plan in test/mixes.sh,
   with `fleet 400`, `promise 380 on road`, 380 bays on the road and `budget 100000`. The budget pays
   for 4 mixes, and the report shows one. It took **4 minutes 8 seconds,** and printed nothing until
   then. With limits that allow only 11 mixes, those 4 among them, the same table takes 1 second.
   The rest of the wait only decides whether the last line says `within the budget`. Here it does,
   and listing the dearest mix as an option shows in 0.4 seconds that it meets the target. Even
   `budget 0` takes 92 seconds for that plan's own 120 trucks with `target 100%`, as long as with no
   budget. This is the second open question in NOTES.md, and isn't one of the two that the ticket
   settled. Are those three words worth the wait?
2. **The last line departs from the ticket.** Add `budget 204999.99` to examples/depot.plan. Worked
   out from what's left, as the ticket asks, it would be `No listed option meets the target`. The
   program prints `No listed option within the budget meets the target`. That's the true one of the
   two, but a script that looks for the old line would miss it, and it tells whoever is handed the
   report that something dearer would do. This is the first open question in NOTES.md.
3. **A target that no mix meets takes minutes, even without a budget.** The first plan in
   test/mixes.sh with `target 100%` took 92 seconds, with no sign of progress. No fleet can ever meet
   that target, and a planner could well try it. README.md gives this time. Is it acceptable?

## 2027-01-07, at 320876c, a second look at the same code
**One bug, of speed.** No wrong answer was found. The three gaps above still stand.

### Bugs
1. **An ordinary plan for 500 trucks takes nearly 5 minutes, where seconds would do.** Take the first
   plan in test/mixes.sh, with its routes, prices and target as they are, and change these lines:

       fleet 500
       promise 480 on road
       station road bays 480 time 45d
       station inspection bays 3 time 3.5h
       station workshop bays 12 time 2.3d

   *What it did:* it printed nothing for **4 minutes 48 seconds,** on each of two runs. It then gave
   the right report, which recommends 10 spare trucks + 4 bays at workshop, for 1,360,000.00.

   *The right answer* is that report in seconds. The ticket for prices (ec50511) says that generous
   limits "mustn't slow down a plan whose answer is cheap", and this answer is 2% more trucks and
   four bays, for a fifth of the dearest mix's cost. With the four limits cut to 10, 1, 4 and 1, the
   very same report takes 25 seconds. A short script in floating point found the same 25 rows in
   1.3 seconds, and the program solves those exactly, as listed options, in 3.6 seconds.

   Other sizes, with the same prices:

   | Fleet | Promise and road bays | Inspection, workshop and wash bays | Answer | Time |
   |-|-|-|-|-|
   | 300 | 290 | 2, 8, 1 | 1,240,000 | 1 minute |
   | 1,000 | 950 | 5, 27, 2 | 330,000, for just three bays | 74 seconds |
   | 1,000 | 962 | 5, 26, 2 | 1,580,000, by the script, in 5 seconds | stopped, unfinished, at 400 seconds |

   The times follow from the rule under Time in README.md, and the ticket doesn't define "cheap". But
   none of the cases that were settled or listed above covers these plans: they have no budget, no
   listed option and nothing that's nearly free, and a mix meets the target.

### What was tried
- 2,000 random plans with 11 to 70 trucks and 6 to 11 stations, with loops, options, prices and
  budgets, against a separate solver with 60 digits. The chances, stations, bottleneck, rows and last
  line agreed. Two plans that nearly always fall short needed 400 digits in that solver to agree.
- Each of those plans written another way: shuffled lines, other units of time, percentages, routes
  of 0%, tabs, comments, CR LF and a byte order mark. The report never changed.
- Rule 9 in NOTES.md, against a build from before budgets (7de13dc). Without their budgets, all 2,000
  plans got the same report, with `--exact`. Three plans of 120 trucks took the same time.
- 18,886 short strings of digits and punctuation, each as a target, a time and a budget. Each was read
  at its exact value, or refused with its line.
- A plan that pauses for two minutes in a pipe or at a terminal, or for a minute in a named pipe, a
  reader that waits two minutes for a report of 800 KB, non-blocking pipes, closed input and output,
  Ctrl-C, 100 MB of comments, and names in other scripts. Nothing was lost or cut short unannounced.
- 12 to 40 stations that all send trucks to each other, for 200 trucks. None took over 5 seconds.

### For the owner to decide
1. **The last mix may be a huge purchase that gains next to nothing.** In the first plan in
   test/mixes.sh, give the workshop 2 bays, and price only `trucks 85000 up to 500`. After 27 seconds,
   the table's one row is 500 spare trucks, for 42,500,000.00, with an availability of 0.4098%. Twenty
   trucks give 0.4097%, and the present fleet 0.3769%. That's the rule for the best mix, and the row
   isn't recommended, but a planner could take it for the thing to buy. Should it be shown?
2. **A listed option that's over the budget can cause the wait too,** as the mixes do in the first
   review's first gap. Replace that plan's prices with `option cost 900000000 trucks +3000` and
   `budget 100000`. The report has no table of options, and takes 22 seconds.
