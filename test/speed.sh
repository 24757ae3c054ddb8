#!/bin/sh
set -eu
# Plans whose answers take thousands of mixes to find.

# Reports on standard input within so many seconds. They're the processor's, so it doesn't matter
# what else is running.
report_within() {
  (ulimit -t "$1"; exec "$PROGRAM") > out || { echo "no report within $1 seconds"; exit 1; }
}

# The checksums are those of the reports that come of solving each mix on its own.
expect_checksum() {
  [ "$(cksum < out)" = "$1" ] || { echo "this isn't the right report: $(cat out)"; exit 1; }
}

cat > plan300 <<END
fleet 300
promise 290 on road
target 99%
station road bays 290 time 45d
station inspection bays 2 time 3.5h
station workshop bays 8 time 2.3d
station parts bays unlimited time 3.2d
station wash bays 1 time 50min
route road -> inspection 100%
route inspection -> workshop 37%
route inspection -> wash 63%
route workshop -> parts 18%
route workshop -> inspection 7%
route workshop -> wash 75%
route parts -> workshop 100%
route wash -> road 100%
price trucks 85000 up to 60
price inspection 60000 up to 5
price workshop 120000 up to 8 setup 30000
price wash 45000 up to 5
END
cat > expected <<END
Promise: 290 on road, from a fleet of 300
Chance of falling short: 60.5449%
Availability: 39.4551%, which misses the target of 99%

Station          Bays  Expected trucks  Bays busy
road              290          287.103      98.7%
inspection          2            1.240      47.9%
workshop            8            9.667      85.2%
parts       unlimited            1.707          -
wash                1            0.283      22.1%
Total                          300.000

Bottleneck: workshop

Mix                                                                Cost  Falls short  Availability  Target
1 spare truck                                                 85,000.00     52.7413%      47.2587%  missed
2 spare trucks                                               170,000.00     45.6452%      54.3548%  missed
1 spare truck + 1 bay at workshop                            235,000.00     40.8261%      59.1739%  missed
2 spare trucks + 1 bay at workshop                           320,000.00     32.4601%      67.5399%  missed
3 spare trucks + 1 bay at workshop                           405,000.00     25.4822%      74.5178%  missed
4 spare trucks + 1 bay at workshop                           490,000.00     19.8345%      80.1655%  missed
5 spare trucks + 1 bay at workshop                           575,000.00     15.3536%      84.6464%  missed
6 spare trucks + 1 bay at workshop                           660,000.00     11.8438%      88.1562%  missed
5 spare trucks + 2 bays at workshop                          695,000.00     10.1407%      89.8593%  missed
7 spare trucks + 1 bay at workshop                           745,000.00      9.1167%      90.8833%  missed
6 spare trucks + 2 bays at workshop                          780,000.00      7.1542%      92.8458%  missed
6 spare trucks + 1 bay at inspection + 2 bays at workshop    840,000.00      6.0154%      93.9846%  missed
7 spare trucks + 2 bays at workshop                          865,000.00      5.0149%      94.9851%  missed
7 spare trucks + 1 bay at inspection + 2 bays at workshop    925,000.00      4.1693%      95.8307%  missed
8 spare trucks + 2 bays at workshop                          950,000.00      3.4995%      96.5005%  missed
8 spare trucks + 1 bay at inspection + 2 bays at workshop  1,010,000.00      2.8845%      97.1155%  missed
9 spare trucks + 2 bays at workshop                        1,035,000.00      2.4344%      97.5656%  missed
9 spare trucks + 1 bay at inspection + 2 bays at workshop  1,095,000.00      1.9937%      98.0063%  missed
10 spare trucks + 2 bays at workshop                       1,120,000.00      1.6898%      98.3102%  missed
9 spare trucks + 3 bays at workshop                        1,155,000.00      1.4210%      98.5790%  missed
11 spare trucks + 2 bays at workshop                       1,205,000.00      1.1712%      98.8288%  missed
10 spare trucks + 3 bays at workshop                       1,240,000.00      0.9071%      99.0929%  met

Recommended: 10 spare trucks + 3 bays at workshop, for 1,240,000.00
END
report_within 5 < plan300
diff expected out

cat > expected <<END
Budget: 300,000.00

Mix                                                            Cost  Falls short  Availability  Target
1 spare truck                                             85,000.00     52.7413%      47.2587%  missed
2 spare trucks                                           170,000.00     45.6452%      54.3548%  missed
1 spare truck + 1 bay at workshop                        235,000.00     40.8261%      59.1739%  missed
1 spare truck + 1 bay at inspection + 1 bay at workshop  295,000.00     38.3186%      61.6814%  missed

No listed option or priced mix within the budget meets the target
END
{ cat plan300; echo 'budget 300000'; } | report_within 5
sed -n '/^Budget/,$p' out | diff expected -

sed -e 's/fleet 300/fleet 500/; s/290/480/' \
  -e 's/inspection bays 2/inspection bays 3/; s/workshop bays 8/workshop bays 12/' plan300 > plan500
report_within 10 < plan500
[ "$(grep -c '%  m' out)" = 25 ]
[ "$(tail -n 1 out)" = 'Recommended: 10 spare trucks + 4 bays at workshop, for 1,360,000.00' ]
expect_checksum '2808838510 3342'

cat > expected <<END
Budget: 300,000.00

Mix                                      Cost  Falls short  Availability  Target
1 bay at workshop                  150,000.00     39.6271%      60.3729%  missed
1 spare truck + 1 bay at workshop  235,000.00     34.8498%      65.1502%  missed
2 bays at workshop                 270,000.00     29.1945%      70.8055%  missed

No listed option or priced mix within the budget meets the target
END
{ cat plan500; echo 'budget 300000'; } | report_within 10
sed -n '/^Budget/,$p' out | diff expected -

sed -e 's/fleet 300/fleet 120/; s/290/110/; s/target 99%/target 100%/' \
  -e 's/inspection bays 2/inspection bays 1/; s/workshop bays 8/workshop bays 4/' plan300 > plan120
report_within 5 < plan120
[ "$(grep -c '%  m' out)" = 162 ]
[ "$(tail -n 1 out)" = 'No listed option or priced mix meets the target' ]
expect_checksum '1583051909 21081'

cat > expected <<END
Budget: 0.00

No listed option or priced mix meets the target
END
{ cat plan120; echo 'budget 0'; } | report_within 5
sed -n '/^Budget/,$p' out | diff expected -
