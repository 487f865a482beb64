#!/bin/sh
# Plans a national network of 500 trunks and 5,000 routes, and checks the printed report against it.
set -eu

awk 'BEGIN {
  for (t = 0; t < 500; t++)
    printf "trunk t%d installed=%d reserved=%d module=30 price=%d\n",
      t, t % 97, t % 4, 9000 + t * 77
  for (r = 0; r < 5000; r++) {
    via = "t" (r % 500)
    for (hop = 1; hop <= r % 7 % 4; hop++) via = via ",t" ((r + hop * (1 + r % 101)) % 500)
    printf "route r%d via=%s traffic=%d %s\n", r, via, 1 + r % 37,
      r % 11 ? "target=1%" : "target=0.01% class=priority"
  }
}' > network

"$PROGRAM" network > report

LC_ALL=C awk '
  function check(holds, what) { if (!holds) { print what ": " $0; failed = 1 } }
  NF == 0 { table = ""; next }
  table == "" { table = $1; next }
  $1 == "Total" { check($2 == cost, "the total is wrong"); next }
  table == "Order" { modules[$1] = $2; cost += $2 * (9000 + substr($1, 2) * 77) }
  table == "Trunk" {
    trunks++
    check($3 == substr($1, 2) % 97 + 30 * modules[$1], "not the installed circuits plus the order")
  }
  table == "Route" { routes++; check($5 + 0 <= $6 + 0, "a route misses its target") }
  END { check(cost > 0 && trunks == 500 && routes == 5000, "rows are missing"); exit failed }
' report
