// The command's plans for routes that are on their targets, or only just over.
import server/scenarios
import /src/main { expect_report, run_on }

test "a route that is exactly on its target needs no module" with scenarios {
  file = """
    trunk t installed=1 module=1 price=1
    trunk u installed=1 max=1 module=1 price=1
    trunk v installed=1 module=30 price=31000
    route r via=t traffic=1.5 target=60%
    route s via=u traffic=19 target=95%
    route w via=v traffic=0.28 target=21.875%
    """
  report = """
    Nothing to order: the installed circuits are enough.

    Trunk  Installed  Planned  Reserved  Erlangs    Ordinary    Priority
    t              1        1         0     1.50  60.000000%  60.000000%
    u              1        1         0    19.00  95.000000%  95.000000%
    v              1        1         0     0.28  21.875000%  21.875000%

    Route  Class     Erlangs       Today     Planned   Target
    r      ordinary     1.50  60.000000%  60.000000%      60%
    s      ordinary    19.00  95.000000%  95.000000%      95%
    w      ordinary     0.28  21.875000%  21.875000%  21.875%

    Plan accepted: the calculation converged, and every route meets its target.
    No cheaper order meets every target.

    """
  expect_report(file, report)
}

test "a route that is exactly on its target on a full trunk gets its plan" with scenarios {
  file = "trunk t installed=1 max=1 module=1 price=1\nroute r via=t traffic=1.5 target=60%"
  expect run_on(file).stdout.starts_with("Nothing to order")
}

test "an hour that would be exactly on its target doesn't need the module" with scenarios {
  file = """
    hour day
    hour evening
    trunk t installed=1 module=1 price=1
    route r via=t traffic=day:1.5,evening:2 target=60%
    """
  report = """
    Order for  Modules  Circuits  SEK each   SEK  Needed for
    t                1         1      1.00  1.00  evening
    Total                                   1.00

    Hour day

    Trunk  Installed  Planned  Reserved  Erlangs    Ordinary    Priority
    t              1        2         0     1.50  31.034483%  31.034483%

    Route  Class     Erlangs       Today     Planned  Target
    r      ordinary     1.50  60.000000%  31.034483%     60%

    Hour evening

    Trunk  Installed  Planned  Reserved  Erlangs    Ordinary    Priority
    t              1        2         0     2.00  40.000000%  40.000000%

    Route  Class     Erlangs       Today     Planned  Target
    r      ordinary     2.00  66.666667%  40.000000%     60%

    Plan accepted: the calculation converged, and every route meets its target.
    No cheaper order meets every target.

    """
  expect_report(file, report)
}

test "a route that is over its target by 1.6e-11 needs a module" with scenarios {
  file = """
    trunk t installed=1 module=1 price=1
    route r via=t traffic=1.5000000001 target=60%
    """
  report = """
    Order for  Modules  Circuits  SEK each   SEK
    t                1         1      1.00  1.00
    Total                                   1.00

    Trunk  Installed  Planned  Reserved  Erlangs    Ordinary    Priority
    t              1        2         0     1.50  31.034483%  31.034483%

    Route  Class     Erlangs       Today     Planned  Target
    r      ordinary     1.50  60.000000%  31.034483%     60%

    Plan accepted: the calculation converged, and every route meets its target.
    No cheaper order meets every target.

    """
  expect_report(file, report)
}
