# Oldest first. Metres, with x east, y north and z the elevation.
deposit mudstone to 36
deposit limestone 18 thick
deposit marl 4 thick
deposit oolite 12 thick
deposit sandstone 40 thick
tilt 8 toward ESE about 0 0 50
fault normal 15 dip 60 toward W through 180 0 50
erode to 66
deposit gravel 9 thick
erode dip 2 toward E through 0 0 78
