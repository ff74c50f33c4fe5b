Loaded the bedroom. A block now takes at most 5552.
Loaded the hall. A block now takes at most 36538.
Loaded the cathedral. A block now takes at most 80849.
Turned down the cavern. A block could take 169502.
The hardest block took 80846 of a budget of 150000.
