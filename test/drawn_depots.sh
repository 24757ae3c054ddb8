#!/bin/sh
set -eu
# Any depot of a few hundred trucks is priced within ten seconds of the processor's time, whatever
# its times, shares, prices, target and budget, and however its stations are listed.
. "$(dirname "$0")/depot.sh"

seed=1

# Sets the variable $1 to a number from $2 to $3.
draw() {
  seed=$(((seed * 1103515245 + 12345) % 2147483648))
  eval "$1=$(($2 + seed / 65536 % ($3 - $2 + 1)))"
}

# Writes the file `plan`. The arguments are further settings.
draw_plan() {
  draw fleet 120 500; draw spares 2 10
  draw working 35 55; draw checking 120 300; draw mending 40 70; draw waiting 2 5; draw washing 30 90
  draw faulty 25 45; draw lacking 10 25
  draw truck 50 120; draw lane 30 90; draw lift 80 160; draw hose 20 60
  draw first 1 5

  depot fleet=$fleet promise=$((fleet - spares)) \
    inspection_bays=$((fleet / 200 + 1)) workshop_bays=$((fleet / 40)) \
    road_time=${working}d inspection_time=${checking}min workshop_time=${mending}h \
    parts_time=${waiting}d wash_time=${washing}min \
    percent_to_workshop=$faulty percent_to_parts=$lacking \
    truck_price=${truck}000 inspection_price=${lane}000 \
    workshop_price=${lift}000 wash_price=${hose}000 "$@" > in_order

  # The stations are listed from the `first` on, and then from the top.
  grep '^station' in_order > stations
  cat stations stations | sed -n "$first,$((first + 4))p" > plan
  grep -v '^station' in_order >> plan
}

for target in 95% 99.9% 99.9999% 100%; do
  for budget in '' 250000; do
    draw_plan target=$target budget=$budget
    report_within 10
    grep -q '^Mix ' out || { echo "no mixes were priced for: $(cat plan)"; exit 1; }
  done
done
