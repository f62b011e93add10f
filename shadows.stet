// Turns the rows of a city's height map into minutes of sunlight.

import ./sun

pub type Sun = sun.Sun
