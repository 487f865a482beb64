// The files that the command refuses, and the odd ones that it reads.
import server/scenarios
import /src/main { expect_refused, expect_report }

test "a route that goes over a trunk twice is refused" with scenarios {
  file = """
    trunk north installed=30 module=30 price=39000
    trunk south installed=30 module=30 price=31000
    route through via=north,south,north traffic=20 target=1%
    """
  expect_refused(file, "line 3: route through: it goes over north twice")
}

test "an hour that is declared twice is refused" with scenarios {
  file = """
    hour day
    hour day
    trunk north installed=30 module=30 price=39000
    route up via=north traffic=8 target=1%
    """
  expect_refused(file, "line 2: hour day: it's listed twice")
}

test "a list that leaves out an hour is refused" with scenarios {
  file = """
    hour day
    hour evening
    trunk north installed=30 module=30 price=39000
    trunk south installed=30 module=30 price=31000
    route through via=north,south traffic=day:11 target=1%
    """
  expect_refused(file, "line 5: route through: traffic leaves out hour evening")
}

test "a list that names an undeclared hour is refused" with scenarios {
  file = """
    hour day
    hour evening
    trunk north installed=30 module=30 price=39000
    trunk south installed=30 module=30 price=31000
    route through via=north,south traffic=11 target=day:1%,evening:2%,night:5%
    """
  expect_refused(file, "line 5: route through: target names hour night, which isn't declared")
}

test "a max that isn't a whole number is refused" with scenarios {
  file = """
    trunk north installed=60 module=30 price=39000
    trunk south installed=30 module=30 price=31000 max=90.5
    route through via=north,south traffic=20 target=1%
    route up via=north traffic=25 target=2%
    route down via=south traffic=25.5 target=2%
    """
  mistake = "line 2: trunk south: max must be a whole number of circuits, "
    + "from 0 to 4294967295, but is \"90.5\""
  expect_refused(file, mistake)
}

test "a max that is a list is refused" with scenarios {
  file = """
    hour day
    hour evening
    trunk north installed=60 module=30 price=39000 max=day:90,evening:120
    trunk south installed=30 module=30 price=31000
    route through via=north,south traffic=20 target=1%
    route up via=north traffic=25 target=2%
    route down via=south traffic=25.5 target=2%
    """
  mistake = "line 3: trunk north: max must be a whole number of circuits, "
    + "from 0 to 4294967295, but is \"day:90,evening:120\""
  expect_refused(file, mistake)
}

test "a price with a point between its thousands is refused" with scenarios {
  (file, place, price) = each(
    (
      """
        trunk a installed=30 module=1 price=1.500
        trunk b installed=30 module=1 price=900
        route x via=a,b traffic=40 target=2%
        """,
      "line 1: trunk a",
      "1.500",
    ),
    (
      """
        trunk north installed=60 module=30 price=39000.50
        trunk south installed=30 module=30 price=48.000
        route through via=north,south traffic=40 target=1%
        """,
      "line 2: trunk south",
      "48.000",
    ),
  )
  mistake = "{place}: price must be kronor above 0 with at most two decimals, "
    + "such as 42000.50, but is \"{price}\""
  expect_refused(file, mistake)
}

test "zeros may end a price's two decimals, and traffic and targets may have more" with scenarios {
  file = """
    trunk a installed=30 module=1 price=1500.00
    trunk b installed=30 module=1 price=900.0
    route x via=a,b traffic=40.000 target=2.000%
    """
  report = """
    Order for  Modules  Circuits  SEK each       SEK
    a               22        22   1500.00  33000.00
    b               22        22    900.00  19800.00
    Total                                   52800.00

    Trunk  Installed  Planned  Reserved  Erlangs   Ordinary   Priority
    a             30       52         0    39.61  0.971817%  0.971817%
    b             30       52         0    39.61  0.971817%  0.971817%

    Route  Class     Erlangs       Today    Planned  Target
    x      ordinary    40.00  32.939757%  1.934190%      2%

    Plan accepted: the calculation converged, and every route meets its target.
    No cheaper order meets every target.

    """
  expect_report(file, report)
}

test "CR LF, a tab, a name in two spellings and an oversized reserve are all read" with scenarios {
  file = "trunk växjö installed=2 reserved=5 module=2 price=700\r\n"
    + "route standby via=va\u{308}xjo\u{308}\ttraffic=0 target=1%\r\n"
    + "route larm via=växjö traffic=0.1 target=1% class=priority\r\n"
  report = """
    Order for  Modules  Circuits  SEK each      SEK
    växjö            3         6    700.00  2100.00
    Total                                   2100.00

    Trunk  Installed  Planned  Reserved  Erlangs   Ordinary   Priority
    växjö          2        8         5     0.10  0.015465%  0.000000%

    Route    Class     Erlangs        Today    Planned  Target
    standby  ordinary     0.00  100.000000%  0.015465%      1%
    larm     priority     0.10    0.452489%  0.000000%      1%

    Plan accepted: the calculation converged, and every route meets its target.
    No cheaper order meets every target.

    """
  expect_report(file, report)
}
