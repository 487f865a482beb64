#!/bin/sh
# Plans a national network of 500 trunks and 5,000 routes, plain, with ceilings and with two hours,
# and checks every printed figure against a solution that awk works out from the network file.
set -eu

here=$(dirname "$0")

# Checks the order list in the file `report`, and its tables for HOUR, against the network in FILE.
check_report() { LC_ALL=C awk -v hour="${2:-}" -f "$here/check_report.awk" "$1" report; }

awk -v module=30 -v scale=1 -f "$here/national.awk" > network
"$PROGRAM" network > report
check_report network

# Three trunks are left a circuit short of that plan, and every second one can get one module more.
awk '
  FILENAME == "report" { if (NF == 7) planned[$1] = $3; next }
  $2 ~ /^t(2|20|30)$/ { print $0, "max=" (planned[$2] - 1); next }
  $1 == "trunk" && FNR % 2 == 0 { print $0, "max=" (planned[$2] + 59); next }
  { print }
' report network > capped

"$PROGRAM" capped > report
check_report capped

# The day is that network's hour, and the evening has other reserves, traffic and targets.
awk 'BEGIN { print "hour day\nhour evening" } {
  sub(/reserved=/, "&evening:" NR % 3 ",day:")
  sub(/traffic=/, "&evening:" NR % 41 ",day:")
  sub(/target=1%/, "target=day:1%,evening:2%")
  print
}' network > hours

"$PROGRAM" hours > report
check_report hours day
check_report hours evening
