# Solves the network of national.awk, with modules of 30 circuits, and checks a report against that.
# It checks the order list and the tables of `hour`, which is empty if the file declares none. It
# shares nothing with the program. The report has to be in a file named `report`.
#
#   awk -v hour=HOUR -f check_report.awk NETWORK report

function abs(x) { return x < 0 ? -x : x }
function check(holds, what) { if (!holds) { print what; failed = 1 } }

# It may be off by half of its last digit. A NaN has no digit to begin with.
function check_figure(cell, figure, margin, what) {
  check(cell ~ /^[0-9]/ && (figure "") ~ /^[0-9]/ && abs(cell - figure) < margin,
    what " is " cell ", and not " figure)
}

# The chance that a call on route r gets through its trunks, apart from the one that is skipped.
function passing(r, skipped,    chance, hop, t) {
  chance = 1
  for (hop = hops[r]; hop > 0; hop--) {
    t = via[4 * r + hop]
    if (t != skipped) chance *= 1 - (is_priority[r] ? priority[t] : ordinary[t])
  }
  return chance
}

# Sets the traffic and blocking of trunk t from those of the others, by adding a state at a time.
function respond(t, circuits,    all, urgent, i, r, thinned, busy, weight, last, shut) {
  for (i = users[t]; i > 0; i--) {
    r = user[t, i]
    thinned = traffic[r] * passing(r, t)
    all += thinned
    if (is_priority[r]) urgent += thinned
  }
  last = 1
  shut = circuits <= reserved[t]
  for (busy = 0; busy < circuits; busy++) {
    weight = last * (busy < circuits - reserved[t] ? all : urgent) / (busy + 1)
    last = weight / (1 + weight)
    shut = busy + 1 < circuits - reserved[t] ? 0 : (shut + weight) / (1 + weight)
  }
  change += abs(ordinary[t] - shut) + abs(priority[t] - last)
  erlangs[t] = all; ordinary[t] = shut; priority[t] = last
}

function solve(circuits,    t) {
  do {
    change = 0
    for (t = 0; t < trunks; t++) respond(t, circuits[t])
  } while (change > 1e-10)
}

function value(list,    items, i, item) {
  for (i = split(list, items, ","); i > 0; i--)
    if (split(items[i], item, ":") == 2 && item[1] == hour) return item[2]
  return list
}

BEGIN { trunks = routes = 0 }

$1 == "hour" { next }
FILENAME != "report" {
  split("", field)
  for (i = 3; i <= NF; i++) { split($i, pair, "="); field[pair[1]] = value(pair[2]) }
  if ($1 == "trunk") {
    position[$2] = trunks
    installed[trunks] = planned[trunks] = field["installed"] + 0
    reserved[trunks] = field["reserved"] + 0
    if ("max" in field) ceiling[trunks] = field["max"] + 0
    price[trunks++] = field["price"] + 0
    next
  }
  hops[routes] = split(field["via"], names, ",")
  for (hop = 1; hop <= hops[routes]; hop++) {
    t = via[4 * routes + hop] = position[names[hop]]
    user[t, ++users[t]] = routes
  }
  traffic[routes] = field["traffic"] + 0
  is_priority[routes] = field["class"] == "priority"
  target[routes++] = field["target"]
  next
}

NF == 0 { table = ""; next }
$1 == "Hour" { section = $2; next }
table == "" { table = $1; next }
$1 == "Total" { total = $2; next }
table == "Order" {
  t = position[$1]
  check($2 ~ /^[1-9][0-9]*$/ && $3 == 30 * $2 && $4 == price[t] && $5 == $2 * price[t], $0)
  planned[t] += 30 * $2
  is_needed[t] = index("," $6 ",", "," hour ",") > 0
  cost += $2 * price[t]
}
section == hour && table == "Trunk" { trunk_row[trunk_rows++] = $0 }
section == hour && table == "Route" { route_row[route_rows++] = $0 }

END {
  check(trunk_rows == 500 && route_rows == 5000, "rows are missing")
  check(cost > 0 && total == cost, "the total is wrong")

  solve(installed)
  for (r = 0; r < routes; r++) today[r] = 100 * (1 - passing(r, -1))

  solve(planned)
  for (t = 0; t < trunks; t++) {
    $0 = trunk_row[t]
    check($1 == "t" t && $2 == installed[t] && $3 == planned[t] && $4 == reserved[t], $0)
    check(!(t in ceiling) || planned[t] <= ceiling[t], $1 " is over its max")
    check_figure($5, erlangs[t], 0.005001, $1 ": Erlangs")
    check_figure($6, 100 * ordinary[t], 6e-7, $1 ": Ordinary")
    check_figure($7, 100 * priority[t], 6e-7, $1 ": Priority")
  }
  for (r = 0; r < routes; r++) {
    $0 = route_row[r]
    check($1 == "r" r && $2 == (is_priority[r] ? "priority" : "ordinary"), $0)
    check($3 == traffic[r] && $6 == target[r], $0)
    check_figure($4, today[r], 6e-7, $1 ": Today")
    check_figure($5, 100 * (1 - passing(r, -1)), 6e-7, $1 ": Planned")
    check($5 + 0 <= $6 + 0, $1 " misses its target")
  }

  # The hour needs just the modules that are listed for it, and an unnamed hour needs them all.
  # Each try takes a new solution, so this samples the trunks.
  for (t = 0; t < trunks; t += 25) {
    if (planned[t] == installed[t]) continue
    planned[t] -= 30
    solve(planned)
    misses = 0
    for (r = 0; r < routes; r++) misses += 100 * (1 - passing(r, -1)) > target[r] + 1e-10
    check((misses > 0) == is_needed[t], "with less on t" t ", " misses " routes miss")
    planned[t] += 30
  }
  exit failed
}
