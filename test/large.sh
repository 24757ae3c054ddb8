#!/bin/sh
set -eu
# Large fleets whose exact answers follow from symmetry. Their weights have thousands of digits.

expect_line() {
  grep -qxF -- "$1" out || { echo "expected '$1', but got: $(cut -c 1-200 out)"; exit 1; }
}

# Each truck is on the road half of the time, independently of the others.
"$PROGRAM" --exact > out <<END
fleet 999
promise 500 on road
target 50.1%
station road bays unlimited time 3d
station shop bays unlimited time 72h
route road -> shop 1
route shop -> road 1
option cost 2 trucks +2
option cost 1 trucks +1
END
expect_line 'Exact chance of falling short: 1/2'
expect_line 'Exact expected trucks at shop: 999/2'
expect_line 'Recommended: 1 spare truck, for 1.00'

# Forty like stations in a ring share the fleet evenly.
{
  printf 'fleet 1000\npromise 5 on s0\ntarget 1/2\n'
  i=0
  while [ $i -lt 40 ]; do
    echo "station s$i bays 5 time 7h"
    echo "route s$i -> s$(( (i + 1) % 40 )) 1/3"
    echo "route s$i -> s$(( (i + 7) % 40 )) 2/3"
    i=$((i + 1))
  done
} > ring
"$PROGRAM" --exact ring > out
[ "$(grep -c '^Exact expected trucks at s[0-9]*: 25$' out)" = 40 ]
