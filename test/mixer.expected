Loaded the bedroom. A block now takes at most 32208.
Loaded the hall. A block now takes at most 70274.
Loaded the cathedral. A block now takes at most 126435.
Turned down the cavern. A block could take 235636.
The hardest block took 123875 of a budget of 150000.
