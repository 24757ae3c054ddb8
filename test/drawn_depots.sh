#!/bin/sh
set -eu
# Any depot of a few hundred trucks is priced within ten seconds of the processor's time, whatever
# its times, shares, prices, target and budget, and however its stations are listed.

seed=1

# Sets the variable $1 to a number from $2 to $3.
draw() {
  seed=$(((seed * 1103515245 + 12345) % 2147483648))
  eval "$1=$(($2 + seed / 65536 % ($3 - $2 + 1)))"
}

draw_plan() {
  draw fleet 120 500; draw spares 2 10
  draw working 35 55; draw checking 120 300; draw mending 40 70; draw waiting 2 5; draw washing 30 90
  draw faulty 25 45; draw lacking 10 25
  draw truck 50 120; draw lane 30 90; draw lift 80 160; draw hose 20 60
  draw first 1 5

  cat > stations <<END
station road bays $((fleet - spares)) time ${working}d
station inspection bays $((fleet / 200 + 1)) time ${checking}min
station workshop bays $((fleet / 40)) time ${mending}h
station parts bays unlimited time ${waiting}d
station wash bays 1 time ${washing}min
END
  cat stations stations | sed -n "$first,$((first + 4))p"
  cat <<END
fleet $fleet
promise $((fleet - spares)) on road
route road -> inspection 100%
route inspection -> workshop $faulty%
route inspection -> wash $((100 - faulty))%
route workshop -> parts $lacking%
route workshop -> inspection 7%
route workshop -> wash $((93 - lacking))%
route parts -> workshop 100%
route wash -> road 100%
price trucks ${truck}000 up to 60
price inspection ${lane}000 up to 5
price workshop ${lift}000 up to 8 setup 30000
price wash ${hose}000 up to 5
END
}

for target in 95% 99.9% 99.9999% 100%; do
  for budget in '' 'budget 250000'; do
    { draw_plan; echo "target $target"; echo "$budget"; } > plan
    (ulimit -t 10; exec "$PROGRAM" plan) > out ||
      { echo "no report within 10 seconds for: $(cat plan)"; exit 1; }
    grep -q '^Mix ' out || { echo "no mixes were priced for: $(cat plan)"; exit 1; }
  done
done
