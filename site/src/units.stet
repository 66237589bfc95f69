// The simulation counts in grams and microns, and the viewer is told kilograms and millimetres.

// This rounds to the nearest.
pub fn kilograms(grams: Int) -> Int { (grams + 500) / 1000 }

// This rounds down, so nothing is said to have crept further than it has.
pub fn millimetres(microns: Int) -> Int { microns / 1000 }
