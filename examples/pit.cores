# This hole was drilled before any digging, through rock that's now gone.
core BH1 at 40 20 72 before strip
  0     6     gravel
  6     19.8  sandstone
  19.8  32.01 oolite
  32.01 36.1  marl
  36.1  50    limestone

# This one is checked against today's ground. It starts on the backfill.
core BH4 at 40 20 34
  0     4     spoil
  4     12    limestone
