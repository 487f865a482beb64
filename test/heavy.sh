#!/bin/sh
# Draws networks that leave the search very many moves, since they have heavy routes, modules of one
# circuit and lenient targets. Each has to be answered in time, with ceilings under its plan too.
set -eu

draw() {
  awk -v seed="$1" -v trunks="$2" -v routes="$3" -v most="$4" '
    function below(n) { seed = seed * 16807 % 2147483647; return int(seed / 7) % n }
    BEGIN {
      below(1)
      for (t = 0; t < trunks; t++)
        printf "trunk t%d installed=0 reserved=%d module=1 price=%d\n",
          t, below(3), 300 + below(3000)
      for (r = 0; r < routes; r++) {
        first = below(trunks)
        via = "t" first
        for (hop = 2 + below(3); hop > 0; hop--) via = via ",t" ((first + hop) % trunks)
        printf "route r%d via=%s traffic=%d target=%d%%\n",
          r, via, most / 2 + below(most / 2), 4 + below(7)
      }
    }'
}

# The limit is on processor time, so that it doesn't matter what else the machine is doing. It's
# several times what any of these needs.
run_within() { (ulimit -t "$1"; "$PROGRAM" "$2") > out 2>&1; }

check() {
  draw "$@" > network
  run_within 30 network || { echo "no plan in time for $*: $(cat out)"; exit 1; }

  awk 'NR == FNR { if (NF == 7) planned[$1] = $3; next }
    $1 == "trunk" && FNR % 5 == 1 && planned[$2] > 0 { $0 = $0 " max=" (planned[$2] - 1) } 1
  ' out network > capped
  run_within 60 capped || grep -q 'the search reached max' out ||
    { echo "no answer in time for $* with ceilings: $(cat out)"; exit 1; }
}

check 1 5 1 50000
check 2 6 2 30000
check 3 7 3 20000
check 4 30 40 2000
