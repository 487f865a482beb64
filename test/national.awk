# Writes a national network of 500 trunks and 5,000 routes, with modules of `module` circuits. Each
# route has from 1 to 37 erlangs, times `scale`.
#
#   awk -v module=30 -v scale=1 -f national.awk
BEGIN {
  for (t = 0; t < 500; t++)
    printf "trunk t%d installed=%d reserved=%d module=%d price=%d\n",
      t, t % 97, t % 4, module, 9000 + t * 77
  for (r = 0; r < 5000; r++) {
    via = "t" (r % 500)
    for (hop = 1; hop <= r % 7 % 4; hop++) via = via ",t" ((r + hop * (1 + r % 101)) % 500)
    printf "route r%d via=%s traffic=%d %s\n", r, via, (1 + r % 37) * scale,
      r % 11 ? "target=1%" : "target=0.01% class=priority"
  }
}
