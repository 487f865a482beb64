import ./samples

test "each hour has its own tables and widths, and only an unsolved one gets the ?" {
  hours = samples.hours_of([samples.overloaded(), samples.overloaded(erlangs: 0)])
  today = hours.networks.map(network => fixed_point.solve(network, network.installed(), 3))
  expect text(joint.accept(hours, [1, 1], 3), true, today, [[0], [0, 1]]) == """
    Order for  Modules  Circuits  SEK each   SEK  Needed for
    a                1      1000      1.00  1.00  h0
    b                1      1000      1.00  1.00  h0,h1
    Total                                   2.00

    Hour h0

    Trunk  Installed  Planned  Reserved  Erlangs   Ordinary   Priority
    a            100     1100         0   500.00  0.000000%  0.000000%
    b            100     1100         0   500.00  0.000000%  0.000000%

    Route  Class     Erlangs  Today    Planned  Target
    r      ordinary   500.00      ?  0.000000%      1%
    ?: the calculation didn't converge for today's circuits.

    Hour h1

    Trunk  Installed  Planned  Reserved  Erlangs   Ordinary   Priority
    a            100     1100         0     0.00  0.000000%  0.000000%
    b            100     1100         0     0.00  0.000000%  0.000000%

    Route  Class     Erlangs      Today    Planned  Target
    r      ordinary     0.00  0.000000%  0.000000%      1%

    Plan accepted: the calculation converged, and every route meets its target.
    No cheaper order meets every target.

    """
}
