# The ground of quarry.history, and then the pit that's been dug in it.
deposit mudstone to 36
deposit limestone 18 thick
deposit marl 4 thick
deposit oolite 12 thick
deposit sandstone 40 thick
tilt 8 toward ESE about 0 0 50
fault normal 15 dip 60 toward W through 180 0 50
erode to 66
deposit gravel 9 thick
erode dip 2 toward E through 0 0 78
dig strip to 64 wall 35 around 10 -10  90 -10  90 50  50 50  50 35  10 35
dig bench to 30 wall 75 around 25 5  75 5  75 25  25 25
fill bench with spoil to 34
