Loaded the bedroom. A block now takes at most 12624.
Loaded the hall. A block now takes at most 41884.
Loaded the cathedral. A block now takes at most 85763.
Turned down the cavern. A block could take 170964.
The hardest block took 80540 of a budget of 150000.
