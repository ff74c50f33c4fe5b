Loaded the bedroom. A block now takes at most 13008.
Loaded the hall. A block now takes at most 49202.
Loaded the cathedral. A block now takes at most 104019.
Turned down the cavern. A block could take 206260.
The hardest block took 104016 of a budget of 150000.
