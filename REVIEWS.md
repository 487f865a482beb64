# Reviews

## 2027-01-08, at a59c6b6 (after `max`)

Two bugs, both of speed. No wrong figure, plan over its `max`, false last line or panic was seen.

### Tried
- 12,000 networks of up to four trunks and three hours, built from a known order, with ceilings at
  or near it. Plans, `Needed for`, "No cheaper order" and "No order that fits" all agreed with a
  separate model that tried every order (up to five modules on a trunk with no `max`).
- Over 7,000 networks of up to 30 trunks, with ceilings at or just under a known plan, targets from
  0.000001% to 100%, empty trunks and large reserves. And 500 trunks, with and without ceilings.
- The edges of `max`, odd numbers, the largest traffic, reserve and price, a byte order mark, CRLF, a
  no-break space, reordered trunks, a file given twice, the report piped back in, and a full disk.

### Bugs
Both start from `network`, the file that the first awk command in test/large.sh writes. Times are on
four cores. The runs with ceilings went three at a time, and each used about one core.

**1. Ceilings one circuit short make it work for over eight minutes, and then give no answer.**

    sed 's/module=30/module=1/' network > fine
    tmp/main fine > report
    awk 'NR == FNR { if (NF == 7) planned[$1] = $3; next }
      $1 == "trunk" && FNR % 5 == 0 { $0 = $0 " max=" (planned[$2] - 1) } 1' report fine > capped
    tmp/main capped

- Right: a plan or a refusal in about the time that `fine` takes, which is 22 seconds. README.md
  warns only of "over a minute", and keeps "many minutes" for routes of over 100,000 erlangs.
- Seen: nothing for 8 min 29 s, and then exit 1 with "the search reached max with route r44 still
  over its target. More --effort or --max-iterations may find an order that fits." `--effort 0`
  doesn't cut it short (8 min 16 s). With `FNR % 2` it took 9 min 32 s.

**2. 500 busier trunks take two minutes, or over seven with ceilings that the plan fits.**

    awk '$1 == "route" { split($4, pair, "="); $4 = "traffic=" pair[2] * 20 } 1' network > busy
    tmp/main busy

- Right: README.md says that "500 trunks and 5,000 routes take 2 to 20 seconds". Neither of its
  exceptions applies: the routes have 20 to 740 erlangs, and the modules 30 circuits.
- Seen: a plan after 1 min 58 s. With `max` on every second trunk set to exactly what that plan
  gives it, a plan took 7 min 31 s.

### For the owner to decide
**Is it acceptable to get no plan for a small network where an order fits?** README.md names this
gap, and the message admits it, but an engineer may well conclude that the exchange has to grow.

    trunk a installed=208 reserved=1 module=1 price=39000
    trunk b installed=241 module=1 price=14000 max=392
    trunk c installed=235 reserved=1 module=1 price=2000
    trunk d installed=346 reserved=2 module=1 price=29000
    route alarm via=d,c,b,a traffic=37 target=0.2% class=priority
    route calls via=c,a,b,d traffic=324 target=5%

This exits with 1, though 386, 390, 405 and 362 circuits meet both targets, with two to spare under
the `max`. `--effort 3000` fails too, and `--effort 30000` finds a plan after 84 seconds. It was also
seen on three trunks and two routes. Of 3,000 networks of 3 to 20 trunks with ceilings exactly at a
known plan, 8 got no plan, all with modules of one circuit among them.

**Is "More --effort ... may find an order" enough of an answer?** With one to three ceilings just
under the plan for no ceilings, about one network in five (of some 650, with 3 to 30 trunks) got
that message, and so neither a plan nor word that none fits.
