# district-check

Checks the prose of a redistricting bill against a catalog of census units and a list of which units touch.
