# Reviews

## 2027-01-07, at 83dd4a2, after budgets were added
**No bug found.** Three gaps that README.md or NOTES.md already name are listed for the owner.

### What was tried
- 6,000 random plans, against a separate solver in exact fractions that ranks every mix. Every line
  agreed, with `--exact`. They had up to 5 stations and 10 trucks, with tied costs, like stations,
  free things, setups, extra bays on the road, promises above the fleet and stations named like
  keywords. Targets were at an availability or a hair off, and budgets at a cost or a cent off.
- The 16 given cases, and README.md's example of a budget. All match.
- About 90 odd amounts, shares, times, names, line endings and command lines, 6,000 garbled plans,
  and a plan cut short at every byte. None panicked. A plan given twice, and a report given as a
  plan, are refused. A link, a folder, a full disk and a closed pipe do what they should.
- 1,000 trucks at 20 stations, 100 at 50 stations, 5,000 options and 19,763 mixes. None was slower
  than README.md leads one to expect.

### For the owner to decide
1. **A small budget can mean minutes of waiting for one row.** Take the first plan in test/mixes.sh,
   with `fleet 400`, `promise 380 on road`, 380 bays on the road and `budget 100000`. The budget pays
   for 4 mixes, and the report shows one. It took **4 minutes 8 seconds,** and printed nothing until
   then. With limits that allow only 11 mixes, those 4 among them, the same table takes 1 second.
   The rest of the wait only decides whether the last line says `within the budget`. Here it does,
   and listing the dearest mix as an option shows in 0.4 seconds that it meets the target. Even
   `budget 0` takes 92 seconds for that plan's own 120 trucks with `target 100%`, as long as with no
   budget. This is the second open question in NOTES.md, and isn't one of the two that the ticket
   settled. Are those three words worth the wait?
2. **The last line departs from the ticket.** Add `budget 204999.99` to examples/depot.plan. Worked
   out from what's left, as the ticket asks, it would be `No listed option meets the target`. The
   program prints `No listed option within the budget meets the target`. That's the true one of the
   two, but a script that looks for the old line would miss it, and it tells whoever is handed the
   report that something dearer would do. This is the first open question in NOTES.md.
3. **A target that no mix meets takes minutes, even without a budget.** The first plan in
   test/mixes.sh with `target 100%` took 92 seconds, with no sign of progress. No fleet can ever meet
   that target, and a planner could well try it. README.md gives this time. Is it acceptable?
