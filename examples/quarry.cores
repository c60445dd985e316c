# Each core gives its collar, and then FROM TO ROCK, in metres down the hole.
core BH1 at 40 20 72
  0     6     gravel
  6     19.8  sandstone
  19.8  32.01 oolite
  32.01 36.1  marl
  36.1  50    limestone

core BH2 at 170 20 72
  0     6     gravel
  6     36.77 sandstone
  # The core was lost in the fault.
  40    44.5  limestone
  44.5  45.7  empty      # a cavity
  45.7  55    limestone

core BH3 at 260 20 68.9
  0     2.9   gravel
  2.9   28.5  sandstone
  28.5  43.51 oolite
