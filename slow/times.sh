#!/bin/sh
# Times the searches that are longest for their size, on four idle cores. This takes minutes, so the
# gate doesn't run it. Run it from the project's top, after `stet build`.
set -eu

project=$PWD
folder=$(mktemp -d)
trap 'rm -r "$folder"' EXIT
cd "$folder"
failed=0

# Runs FILE for at most SECONDS, and leaves its exit code in $code and what it prints in FILE.out.
run() {
  start=$(date +%s) code=0
  timeout "$2" "$project/tmp/main" "$1" > "$1.out" 2>&1 || code=$?
  echo "$1: exit $code after $(($(date +%s) - start)) s, of $2"
}

# Expects a plan for FILE within SECONDS, for at most 0.1% more than any known COST.
expect_plan() {
  run "$1" "$2"
  [ $code = 0 ] &&
    awk -v known="${3:-}" '$1 == "Total" { exit known && $2 > known * 1.001 }' "$1.out" ||
    { echo "  FAILED $(grep Total "$1.out")"; failed=1; }
}

expect_plan_or_refusal() {
  run "$1" "$2"
  [ $code = 0 ] || grep -q 'the search reached max' "$1.out" || { echo "  FAILED"; failed=1; }
}

# The network of test/large.sh, with modules of MODULE circuits and SCALE times the traffic.
national() { awk -v module="$1" -v scale="$2" -f "$project/test/national.awk"; }

# 500 trunks, of which CORE are in the middle of every route, with a TARGET in percent.
hub() {
  awk -v core="$1" -v target="$2" 'BEGIN {
    for (t = 0; t < 500; t++)
      printf "trunk t%d installed=%d reserved=2 module=1 price=%d\n",
        t, t < core ? 600 : 60, 1000 + t * 37 % 2000
    edge = 500 - core
    for (r = 0; r < 5000; r++)
      printf "route r%d via=t%d,t%d,t%d traffic=%d target=%s%%\n", r, core + r % edge,
        r % (core + 1) % core, core + (r + 1 + r % 101) % edge, 1 + r % 37, target
  }'
}

# FILE, which has been run, with every NTH trunk capped SHORT circuits under its plan.
capped() {
  awk -v nth="$2" -v short="$3" 'NR == FNR { if (NF == 7) planned[$1] = $3; next }
    $1 == "trunk" && FNR % nth == 0 { $0 = $0 " max=" (planned[$2] - short) } 1' "$1.out" "$1"
}

cat > six << END
trunk t0 installed=11822 module=30 price=45000
trunk t1 installed=15837 module=1 price=300
trunk t2 installed=9898 reserved=2 module=1 price=300
trunk t3 installed=0 reserved=2 module=1 price=500
trunk t4 installed=9898 module=1 price=3000
trunk t5 installed=1924 reserved=5 module=1 price=3000
route r0 via=t5,t0 traffic=3848 target=10%
route r1 via=t3,t4,t2,t0,t1 traffic=19797 target=5%
END
expect_plan six 20 60386400

hub 10 5 > hub
expect_plan hub 30 423144094

national 30 20 > busy
expect_plan busy 30 4130603555

national 1 1 > fine
expect_plan fine 30 6196256879

capped fine 5 1 > capped
expect_plan_or_refusal capped 60

# Others of those kinds.
for core in 3 50; do
  for target in 1 10; do
    hub $core $target > "hub-$core-$target"
    expect_plan "hub-$core-$target" 60
  done
done

national 1 20 > fine-and-busy
expect_plan fine-and-busy 60

for file in hub busy; do
  capped $file 2 1 > "$file-capped"
  expect_plan_or_refusal "$file-capped" 60

  capped $file 2 0 > "$file-just-fits"
  expect_plan "$file-just-fits" 60
done

exit $failed
