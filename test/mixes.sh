#!/bin/sh
set -eu
# Plans whose limits allow as many mixes as they may, or nearly.

# The answer is among the cheapest few of these 19,763 mixes.
cat > plan <<END
fleet 120
promise 110 on road
target 99%
station road bays 110 time 45d
station inspection bays 1 time 3.5h
station workshop bays 4 time 2.3d
station parts bays unlimited time 3.2d
station wash bays 1 time 50min
route road -> inspection 100%
route inspection -> workshop 37%
route inspection -> wash 63%
route workshop -> parts 18%
route workshop -> inspection 7%
route workshop -> wash 75%
route parts -> workshop 100%
route wash -> road 100%
price trucks 85000 up to 60
price inspection 60000 up to 5
price workshop 120000 up to 8 setup 30000
price wash 45000 up to 5
END
cat > expected <<END
Promise: 110 on road, from a fleet of 120
Chance of falling short: 3.8145%
Availability: 96.1855%, which misses the target of 99%

Station          Bays  Expected trucks  Bays busy
road              110          115.386      99.9%
inspection          1            0.581      36.8%
workshop            4            3.285      65.4%
parts       unlimited            0.655          -
wash                1            0.093       8.5%
Total                          120.000

Bottleneck: workshop

Mix                                            Cost  Falls short  Availability  Target
1 bay at inspection                       60,000.00      3.2593%      96.7407%  missed
1 spare truck                             85,000.00      2.5015%      97.4985%  missed
1 spare truck + 1 bay at inspection      145,000.00      2.1335%      97.8665%  missed
1 bay at workshop                        150,000.00      1.2327%      98.7673%  missed
1 bay at inspection + 1 bay at workshop  210,000.00      0.8782%      99.1218%  met

Recommended: 1 bay at inspection + 1 bay at workshop, for 210,000.00
END
timeout 5 "$PROGRAM" plan > out
diff expected out

# With a cent too little for that answer, the search still ends there, and doesn't show it.
{ cat plan; echo 'budget 209999.99'; } | timeout 5 "$PROGRAM" > out
cat > expected <<END
Budget: 209,999.99

Mix                                        Cost  Falls short  Availability  Target
1 bay at inspection                   60,000.00      3.2593%      96.7407%  missed
1 spare truck                         85,000.00      2.5015%      97.4985%  missed
1 spare truck + 1 bay at inspection  145,000.00      2.1335%      97.8665%  missed
1 bay at workshop                    150,000.00      1.2327%      98.7673%  missed
1 bay at workshop + 1 bay at wash    195,000.00      1.2208%      98.7792%  missed

No listed option or priced mix within the budget meets the target
END
sed -n '/^Budget/,$p' out | diff expected -

# None of these 20,000 mixes can meet the target, so the search goes through them all. The last
# has the most availability.
cat > plan <<END
fleet 3
promise 2 on road
target 100%
station road bays 2 time 4d
station shop bays 1 time 1d
station wash bays 1 time 1d
route road -> shop 1
route shop -> wash 1
route wash -> road 1
price trucks 100 up to 112
price shop 10 up to 58
price wash 1 up to 2 setup 0.50
END
"$PROGRAM" plan > out
tail -n 3 out | head -n 1 |
  grep -qx '112 spare trucks + 58 bays at shop + 2 bays at wash  *11,782.50  *0.0001%  *99.9999%  missed'
[ "$(tail -n 1 out)" = 'No listed option or priced mix meets the target' ]

# A budget that pays for about half of them isn't blamed, since none of the rest would do either.
{ cat plan; echo 'budget 6022.50'; } | "$PROGRAM" > out
tail -n 3 out | head -n 1 |
  grep -qx '59 spare trucks + 12 bays at shop + 2 bays at wash  *6,022.50  *0.0001%  *99.9999%  missed'
[ "$(tail -n 1 out)" = 'No listed option or priced mix meets the target' ]
