Loaded the bedroom. A block now takes at most 10768.
Loaded the hall. A block now takes at most 57636.
Loaded the cathedral. A block now takes at most 154712.
Turned down the cavern. A block could take 384752.
The old room rings out, starting in 1792 samples.
The hardest block took 77324 of a budget of 300000.
