# Offices peak by day, and homes in the evening.
hour day
hour evening

trunk north installed=30 module=30 price=39000
trunk south installed=30 module=30 price=31000

route through via=north,south traffic=day:11,evening:14 target=5%
route up      via=north       traffic=day:8,evening:19  target=2%
route down    via=south       traffic=day:36,evening:22 target=1%
