#!/bin/sh
set -eu
# The depot is priced in time, and gets the right report, with 120, 300 and 500 trucks.
. "$(dirname "$0")/depot.sh"

depot_120() { depot fleet=120 promise=110 inspection_bays=1 workshop_bays=4 "$@"; }
depot_300() { depot fleet=300 promise=290 inspection_bays=2 workshop_bays=8 "$@"; }
depot_500() { depot fleet=500 promise=480 inspection_bays=3 workshop_bays=12 "$@"; }

# Standard input is the report from its budget on.
expect_from_budget() {
  sed -n '/^Budget/,$p' out > ending
  diff - ending
}

# The checksums are those of the reports that come of solving each mix on its own.
expect_checksum() {
  [ "$(cksum < out)" = "$1" ] || { echo "this isn't the right report: $(cat out)"; exit 1; }
}

# The answer is among the cheapest few mixes.
depot_120 target=99% > plan
report_within 5
diff - out <<END
Promise: 110 on road, from a fleet of 120
Chance of falling short: 3.8145%
Availability: 96.1855%, which misses the target of 99%

Station          Bays  Expected trucks  Bays busy
road              110          115.386      99.9%
inspection          1            0.581      36.8%
workshop            4            3.285      65.4%
parts       unlimited            0.655          -
wash                1            0.093       8.5%
Total                          120.000

Bottleneck: workshop

Mix                                            Cost  Falls short  Availability  Target
1 bay at inspection                       60,000.00      3.2593%      96.7407%  missed
1 spare truck                             85,000.00      2.5015%      97.4985%  missed
1 spare truck + 1 bay at inspection      145,000.00      2.1335%      97.8665%  missed
1 bay at workshop                        150,000.00      1.2327%      98.7673%  missed
1 bay at inspection + 1 bay at workshop  210,000.00      0.8782%      99.1218%  met

Recommended: 1 bay at inspection + 1 bay at workshop, for 210,000.00
END

# With a cent too little for that answer, the search still ends there, and doesn't show it.
depot_120 target=99% budget=209999.99 > plan
report_within 5
expect_from_budget <<END
Budget: 209,999.99

Mix                                        Cost  Falls short  Availability  Target
1 bay at inspection                   60,000.00      3.2593%      96.7407%  missed
1 spare truck                         85,000.00      2.5015%      97.4985%  missed
1 spare truck + 1 bay at inspection  145,000.00      2.1335%      97.8665%  missed
1 bay at workshop                    150,000.00      1.2327%      98.7673%  missed
1 bay at workshop + 1 bay at wash    195,000.00      1.2208%      98.7792%  missed

No listed option or priced mix within the budget meets the target
END

# No mix meets this target, so the search goes through them all, with or without a budget.
depot_120 target=100% > plan
report_within 5
[ "$(grep -c '%  m' out)" = 162 ]
[ "$(tail -n 1 out)" = 'No listed option or priced mix meets the target' ]
expect_checksum '1583051909 21081'

depot_120 target=100% budget=0 > plan
report_within 5
expect_from_budget <<END
Budget: 0.00

No listed option or priced mix meets the target
END

# The larger fleets' answers take thousands of mixes to find, even if they're over the budget.
depot_300 target=99% > plan
report_within 5
diff - out <<END
Promise: 290 on road, from a fleet of 300
Chance of falling short: 60.5449%
Availability: 39.4551%, which misses the target of 99%

Station          Bays  Expected trucks  Bays busy
road              290          287.103      98.7%
inspection          2            1.240      47.9%
workshop            8            9.667      85.2%
parts       unlimited            1.707          -
wash                1            0.283      22.1%
Total                          300.000

Bottleneck: workshop

Mix                                                                Cost  Falls short  Availability  Target
1 spare truck                                                 85,000.00     52.7413%      47.2587%  missed
2 spare trucks                                               170,000.00     45.6452%      54.3548%  missed
1 spare truck + 1 bay at workshop                            235,000.00     40.8261%      59.1739%  missed
2 spare trucks + 1 bay at workshop                           320,000.00     32.4601%      67.5399%  missed
3 spare trucks + 1 bay at workshop                           405,000.00     25.4822%      74.5178%  missed
4 spare trucks + 1 bay at workshop                           490,000.00     19.8345%      80.1655%  missed
5 spare trucks + 1 bay at workshop                           575,000.00     15.3536%      84.6464%  missed
6 spare trucks + 1 bay at workshop                           660,000.00     11.8438%      88.1562%  missed
5 spare trucks + 2 bays at workshop                          695,000.00     10.1407%      89.8593%  missed
7 spare trucks + 1 bay at workshop                           745,000.00      9.1167%      90.8833%  missed
6 spare trucks + 2 bays at workshop                          780,000.00      7.1542%      92.8458%  missed
6 spare trucks + 1 bay at inspection + 2 bays at workshop    840,000.00      6.0154%      93.9846%  missed
7 spare trucks + 2 bays at workshop                          865,000.00      5.0149%      94.9851%  missed
7 spare trucks + 1 bay at inspection + 2 bays at workshop    925,000.00      4.1693%      95.8307%  missed
8 spare trucks + 2 bays at workshop                          950,000.00      3.4995%      96.5005%  missed
8 spare trucks + 1 bay at inspection + 2 bays at workshop  1,010,000.00      2.8845%      97.1155%  missed
9 spare trucks + 2 bays at workshop                        1,035,000.00      2.4344%      97.5656%  missed
9 spare trucks + 1 bay at inspection + 2 bays at workshop  1,095,000.00      1.9937%      98.0063%  missed
10 spare trucks + 2 bays at workshop                       1,120,000.00      1.6898%      98.3102%  missed
9 spare trucks + 3 bays at workshop                        1,155,000.00      1.4210%      98.5790%  missed
11 spare trucks + 2 bays at workshop                       1,205,000.00      1.1712%      98.8288%  missed
10 spare trucks + 3 bays at workshop                       1,240,000.00      0.9071%      99.0929%  met

Recommended: 10 spare trucks + 3 bays at workshop, for 1,240,000.00
END

depot_300 target=99% budget=300000 > plan
report_within 5
expect_from_budget <<END
Budget: 300,000.00

Mix                                                            Cost  Falls short  Availability  Target
1 spare truck                                             85,000.00     52.7413%      47.2587%  missed
2 spare trucks                                           170,000.00     45.6452%      54.3548%  missed
1 spare truck + 1 bay at workshop                        235,000.00     40.8261%      59.1739%  missed
1 spare truck + 1 bay at inspection + 1 bay at workshop  295,000.00     38.3186%      61.6814%  missed

No listed option or priced mix within the budget meets the target
END

depot_500 target=99% > plan
report_within 10
[ "$(grep -c '%  m' out)" = 25 ]
[ "$(tail -n 1 out)" = 'Recommended: 10 spare trucks + 4 bays at workshop, for 1,360,000.00' ]
expect_checksum '2808838510 3342'

depot_500 target=99% budget=300000 > plan
report_within 10
expect_from_budget <<END
Budget: 300,000.00

Mix                                      Cost  Falls short  Availability  Target
1 bay at workshop                  150,000.00     39.6271%      60.3729%  missed
1 spare truck + 1 bay at workshop  235,000.00     34.8498%      65.1502%  missed
2 bays at workshop                 270,000.00     29.1945%      70.8055%  missed

No listed option or priced mix within the budget meets the target
END
