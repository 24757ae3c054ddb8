#!/bin/sh
set -eu
# A small plan whose limits allow as many mixes as they may gets the right answer.

# None of these 20,000 mixes can meet the target, so the search goes through them all. The last
# has the most availability.
cat > plan <<END
fleet 3
promise 2 on road
target 100%
station road bays 2 time 4d
station shop bays 1 time 1d
station wash bays 1 time 1d
route road -> shop 1
route shop -> wash 1
route wash -> road 1
price trucks 100 up to 112
price shop 10 up to 58
price wash 1 up to 2 setup 0.50
END
"$PROGRAM" plan > out
tail -n 3 out | head -n 1 |
  grep -qx '112 spare trucks + 58 bays at shop + 2 bays at wash  *11,782.50  *0.0001%  *99.9999%  missed'
[ "$(tail -n 1 out)" = 'No listed option or priced mix meets the target' ]

# A budget that pays for about half of them isn't blamed, since none of the rest would do either.
{ cat plan; echo 'budget 6022.50'; } | "$PROGRAM" > out
tail -n 3 out | head -n 1 |
  grep -qx '59 spare trucks + 12 bays at shop + 2 bays at wash  *6,022.50  *0.0001%  *99.9999%  missed'
[ "$(tail -n 1 out)" = 'No listed option or priced mix meets the target' ]
