# Reviews

## 2027-01-08, at a59c6b6 (after `max`)

Two bugs, both of speed. No wrong figure, plan over its `max`, false last line or panic was seen.

### Tried
- 12,000 networks of up to four trunks and three hours, built from a known order, with ceilings at
  or near it. Plans, `Needed for`, "No cheaper order" and "No order that fits" all agreed with a
  separate model that tried every order (up to five modules on a trunk with no `max`).
- Over 7,000 networks of up to 30 trunks, with ceilings at or just under a known plan, targets from
  0.000001% to 100%, empty trunks and large reserves. And 500 trunks, with and without ceilings.
- The edges of `max`, odd numbers, the largest traffic, reserve and price, a byte order mark, CRLF, a
  no-break space, reordered trunks, a file given twice, the report piped back in, and a full disk.

### Bugs
Both start from `network`, the file that the first awk command in test/large.sh writes. Times are on
four cores. The runs with ceilings went three at a time, and each used about one core.

**1. Ceilings one circuit short make it work for over eight minutes, and then give no answer.**

    sed 's/module=30/module=1/' network > fine
    tmp/main fine > report
    awk 'NR == FNR { if (NF == 7) planned[$1] = $3; next }
      $1 == "trunk" && FNR % 5 == 0 { $0 = $0 " max=" (planned[$2] - 1) } 1' report fine > capped
    tmp/main capped

- Right: a plan or a refusal in about the time that `fine` takes, which is 22 seconds. README.md
  warns only of "over a minute", and keeps "many minutes" for routes of over 100,000 erlangs.
- Seen: nothing for 8 min 29 s, and then exit 1 with "the search reached max with route r44 still
  over its target. More --effort or --max-iterations may find an order that fits." `--effort 0`
  doesn't cut it short (8 min 16 s). With `FNR % 2` it took 9 min 32 s.

**2. 500 busier trunks take two minutes, or over seven with ceilings that the plan fits.**

    awk '$1 == "route" { split($4, pair, "="); $4 = "traffic=" pair[2] * 20 } 1' network > busy
    tmp/main busy

- Right: README.md says that "500 trunks and 5,000 routes take 2 to 20 seconds". Neither of its
  exceptions applies: the routes have 20 to 740 erlangs, and the modules 30 circuits.
- Seen: a plan after 1 min 58 s. With `max` on every second trunk set to exactly what that plan
  gives it, a plan took 7 min 31 s.

### For the owner to decide
**Is it acceptable to get no plan for a small network where an order fits?** README.md names this
gap, and the message admits it, but an engineer may well conclude that the exchange has to grow.

    trunk a installed=208 reserved=1 module=1 price=39000
    trunk b installed=241 module=1 price=14000 max=392
    trunk c installed=235 reserved=1 module=1 price=2000
    trunk d installed=346 reserved=2 module=1 price=29000
    route alarm via=d,c,b,a traffic=37 target=0.2% class=priority
    route calls via=c,a,b,d traffic=324 target=5%

This exits with 1, though 386, 390, 405 and 362 circuits meet both targets, with two to spare under
the `max`. `--effort 3000` fails too, and `--effort 30000` finds a plan after 84 seconds. It was also
seen on three trunks and two routes. Of 3,000 networks of 3 to 20 trunks with ceilings exactly at a
known plan, 8 got no plan, all with modules of one circuit among them.

**Is "More --effort ... may find an order" enough of an answer?** With one to three ceilings just
under the plan for no ceilings, about one network in five (of some 650, with 3 to 30 trunks) got
that message, and so neither a plan nor word that none fits.

## 2027-01-08, at 5575097 (second look, same code)

Three bugs: a misread price, and two more slow cases. The two bugs above weren't run again.

### Tried
- 3,000 networks with no `max`, a third of them with `--max-iterations` from 1 to 10. Each printed
  just what the build from before `max` (63f6b0d) prints, and the same again with `max=4294967295`
  on every trunk. One was left out for taking over 10 seconds. Declaring two equal hours changed no
  trunk's row.
- 1,400 networks, of which those not called cheapest and a fifth of the rest were run again with
  their lines shuffled. None lost its plan or beat a "No cheaper order". Two got up to 0.5% cheaper.
- Some 9,000 networks of 2 to 12 trunks, for panics, hangs and time, with routes of up to 30,000
  erlangs and targets up to 100%. There was no panic. Figures weren't checked against a model again.
- Other shapes: chains of 60 trunks, stars with 19,900 routes, rings, a core with 490 feeders, and
  96 hours. And other ways to write each number, and bad options.

### Bugs
Times are on four cores, with up to four runs at once, and with no options unless one is given.

**1. A price with a point between the thousands is read as a thousandth of itself.**

    trunk a installed=30 module=1 price=1.500
    trunk b installed=30 module=1 price=900
    route x via=a,b traffic=40 target=2%

- Right: exit 2 and the line, as for `price=1.525` and `price=48,000`. NOTES.md and the error message
  allow at most two decimals, and `1.500` or `48.000` is one way to write thousands of kronor.
- Seen: exit 0, with `a` at 1.50 kronor. It orders 27 and 20 modules for 18040.50, and says "No
  cheaper order". At 1,500 kronor that order costs 58,500, where 22 and 22 cost 52,800. Only the
  `SEK each` column shows the slip, and only for a trunk that gets modules.

**2. Five or six trunks take three to five minutes, with no `max` and well under 100,000 erlangs.**

    trunk t0 installed=11822 module=30 price=45000
    trunk t1 installed=15837 module=1 price=300
    trunk t2 installed=9898 reserved=2 module=1 price=300
    trunk t3 installed=0 reserved=2 module=1 price=500
    trunk t4 installed=9898 module=1 price=3000
    trunk t5 installed=1924 reserved=5 module=1 price=3000
    route r0 via=t5,t0 traffic=3848 target=10%
    route r1 via=t3,t4,t2,t0,t1 traffic=19797 target=5%

- Right: a plan in seconds. With both targets at 1% it takes 4, and at 2% it takes 9. README.md keeps
  "many minutes" for routes of over 100,000 erlangs.
- Seen: a plan after 3 min 8 s, or 2 min 8 s with `--effort 0`. One route of 50,000 erlangs at 10%,
  over five trunks with `installed=0 module=1` and prices of 3000, 1500, 500, 1000 and 3000, took
  5 min 18 s, against 2 seconds at 1%. Of 1,500 networks of up to six trunks, with routes of up to
  20,000 erlangs and targets up to 10%, 13 took over 20 seconds with `--effort 0`.

**3. 500 trunks around a core take three minutes, with light routes and no `max`.**

    awk 'BEGIN {
      for (t = 0; t < 500; t++) printf "trunk t%d installed=%d reserved=2 module=1 price=%d\n",
        t, t < 10 ? 600 : 60, 1000 + t * 37 % 2000
      for (r = 0; r < 5000; r++) printf "route r%d via=t%d,t%d,t%d traffic=%d target=5%%\n",
        r, 10 + r % 490, r % 11 % 10, 10 + (r + 1 + r % 101) % 490, 1 + r % 37
    }' > hub
    tmp/main hub

- Right: README.md's "2 to 20 seconds". The routes have 1 to 37 erlangs, as in test/large.sh, and
  there are no ceilings. So this is neither of its exceptions, nor an input of the review above.
- Seen: a plan after 2 min 58 s, or 1 min 7 s with targets of 1%.

### For the owner to decide
**Should a `?` under Today say how to get the figure?** Two equal, overloaded trunks are enough to
get one with the default options. The plan stands, as NOTES.md says, but the footnote doesn't
mention `--max-iterations`. With 100000, this shows 50.009756% for a route over both.

    trunk a installed=12360 module=1 price=300
    trunk b installed=12360 module=1 price=500
    route x via=a,b traffic=24720 target=1%
