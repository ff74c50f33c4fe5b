Loaded the bedroom. A block now takes at most 13008.
Loaded the hall. A block now takes at most 41200.
Loaded the cathedral. A block now takes at most 88835.
Turned down the cavern. A block could take 174036.
The hardest block took 83612 of a budget of 150000.
