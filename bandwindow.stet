// Finds the UTC minutes in which each amateur band is open over a radio path.

pub module
