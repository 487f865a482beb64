// The command's report for a file that declares hours.
import server/scenarios
import /src/main { expect_report }

test "one declared hour gets the layout for hours" with scenarios {
  file = """
    hour day
    trunk a:1 installed=30 module=30 price=1000
    route day via=a:1 traffic=day:20 target=1%
    """
  report = """
    Nothing to order: the installed circuits are enough.

    Hour day

    Trunk  Installed  Planned  Reserved  Erlangs   Ordinary   Priority
    a:1           30       30         0    20.00  0.845750%  0.845750%

    Route  Class     Erlangs      Today    Planned  Target
    day    ordinary    20.00  0.845750%  0.845750%      1%

    Plan accepted: the calculation converged, and every route meets its target.
    No cheaper order meets every target.

    """
  expect_report(file, report)
}

test "one order serves the day and the evening" with scenarios {
  file = """
    hour day
    hour evening
    trunk north installed=30 module=30 price=39000
    trunk south installed=30 module=30 price=31000
    route through via=north,south traffic=day:11,evening:14 target=5%
    route up via=north traffic=day:8,evening:19 target=2%
    route down via=south traffic=day:36,evening:22 target=1%
    """
  report = """
    Order for  Modules  Circuits  SEK each        SEK  Needed for
    north            1        30  39000.00   39000.00  evening
    south            2        60  31000.00   62000.00  day
    Total                                   101000.00

    Hour day

    Trunk  Installed  Planned  Reserved  Erlangs   Ordinary   Priority
    north         30       60         0    19.00  0.000000%  0.000000%
    south         30       90         0    47.00  0.000001%  0.000001%

    Route    Class     Erlangs       Today    Planned  Target
    through  ordinary    11.00  39.160381%  0.000001%      5%
    up       ordinary     8.00   0.016174%  0.000000%      2%
    down     ordinary    36.00  39.150539%  0.000001%      1%

    Hour evening

    Trunk  Installed  Planned  Reserved  Erlangs   Ordinary   Priority
    north         30       60         0    33.00  0.000723%  0.000723%
    south         30       90         0    36.00  0.000000%  0.000000%

    Route    Class     Erlangs       Today    Planned  Target
    through  ordinary    14.00  31.192414%  0.000723%      5%
    up       ordinary    19.00  13.481472%  0.000723%      2%
    down     ordinary    22.00  20.470692%  0.000000%      1%

    Plan accepted: the calculation converged, and every route meets its target.
    No cheaper order meets every target.

    """
  expect_report(file, report)
}

test "a trunk can be needed in both hours" with scenarios {
  file = """
    hour day
    hour evening
    trunk north installed=30 module=30 price=39000
    trunk south installed=30 module=30 price=31000
    route through via=north,south traffic=day:7,evening:6 target=1%
    route up via=north traffic=40 target=1%
    route down via=south traffic=day:15,evening:40 target=1%
    """
  report = """
    Order for  Modules  Circuits  SEK each        SEK  Needed for
    north            2        60  39000.00   78000.00  day,evening
    south            1        30  31000.00   31000.00  day,evening
    Total                                   109000.00

    Hour day

    Trunk  Installed  Planned  Reserved  Erlangs   Ordinary   Priority
    north         30       90         0    47.00  0.000001%  0.000001%
    south         30       60         0    22.00  0.000000%  0.000000%

    Route    Class     Erlangs       Today    Planned  Target
    through  ordinary     7.00  39.453029%  0.000001%      1%
    up       ordinary    40.00  39.106003%  0.000001%      1%
    down     ordinary    15.00   0.569886%  0.000000%      1%

    Hour evening

    Trunk  Installed  Planned  Reserved  Erlangs   Ordinary   Priority
    north         30       90         0    45.95  0.000000%  0.000000%
    south         30       60         0    46.00  0.752236%  0.752236%

    Route    Class     Erlangs       Today    Planned  Target
    through  ordinary     6.00  58.152981%  0.752236%      1%
    up       ordinary    40.00  35.310728%  0.000000%      1%
    down     ordinary    40.00  35.310728%  0.752236%      1%

    Plan accepted: the calculation converged, and every route meets its target.
    No cheaper order meets every target.

    """
  expect_report(file, report)
}

test "each hour has its own targets and reserves, in the order declared" with scenarios {
  file = """
    hour nyår
    trunk sto-göt installed=60 reserved=dag:1,kväll:1,nyår:6 module=30 price=48000
    trunk göt-mal installed=30 reserved=2 module=30 price=31000.50
    route kontor via=sto-göt traffic=kväll:9,nyår:0,dag:52 target=1%
    route hem via=sto-göt,göt-mal traffic=dag:11,kväll:41,nyår:70 target=nyår:25%,dag:1%,kväll:1%
    route larm via=göt-mal,sto-göt traffic=dag:0.5,kväll:0.8,nyår:3 target=dag:0.01%,kväll:0.01%,nyår:0.1% class=priority
    hour dag
    hour kväll  # 19 to 20
    """
  report = """
    Order for  Modules  Circuits  SEK each        SEK  Needed for
    sto-göt          2        60  48000.00   96000.00  nyår
    göt-mal          2        60  31000.50   62001.00  nyår
    Total                                   158001.00

    Hour nyår

    Trunk    Installed  Planned  Reserved  Erlangs   Ordinary   Priority
    sto-göt         60      120         6    72.25  0.000136%  0.000000%
    göt-mal         30       90         2    73.00  1.076853%  0.001169%

    Route   Class     Erlangs       Today    Planned  Target
    kontor  ordinary     0.00   0.000284%  0.000136%      1%
    hem     ordinary    70.00  64.933402%  1.076988%     25%
    larm    priority     3.00   0.603096%  0.001169%    0.1%

    Hour dag

    Trunk    Installed  Planned  Reserved  Erlangs   Ordinary   Priority
    sto-göt         60      120         1    63.50  0.000000%  0.000000%
    göt-mal         30       90         2    11.50  0.000000%  0.000000%

    Route   Class     Erlangs       Today    Planned  Target
    kontor  ordinary    52.00  14.154767%  0.000000%      1%
    hem     ordinary    11.00  14.154884%  0.000000%      1%
    larm    priority     0.50   0.116982%  0.000000%   0.01%

    Hour kväll

    Trunk    Installed  Planned  Reserved  Erlangs   Ordinary   Priority
    sto-göt         60      120         1    50.80  0.000000%  0.000000%
    göt-mal         30       90         2    41.80  0.000000%  0.000000%

    Route   Class     Erlangs       Today    Planned  Target
    kontor  ordinary     9.00   0.008140%  0.000000%      1%
    hem     ordinary    41.00  37.314459%  0.000000%      1%
    larm    priority     0.80   0.026797%  0.000000%   0.01%

    Plan accepted: the calculation converged, and every route meets its target.
    No cheaper order meets every target.

    """
  expect_report(file, report)
}
