# bandwindow

A Stet package that finds the UTC minutes in which each amateur band is open over a radio path.
