Loaded the bedroom. A block now takes at most 10768.
Loaded the hall. A block now takes at most 28786.
Loaded the cathedral. A block now takes at most 77324.
Turned down the cavern. A block could take 192344.
The hardest block took 77324 of a budget of 150000.
