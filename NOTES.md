# Notes

## Open questions about the spec
- **What if the population falls?** Here nothing is pulled down. The era builds no houses, and later
  eras fill the empty ones before they build more.
- **Does every era get a wall?** Here only one that outgrows the standing wall does.
- **What is an era's house total?** Here it's the houses built in that era, since those are the roofs
  drawn from it. The number standing is given beside it.

## Rules that must always hold
1. Every house fronts a street, and I can walk from that street to the market square.
2. Streets cross water only on bridges.
3. Streets cross a standing wall only at its gates.
4. Each era's house total matches the roofs drawn from that era, and is enough for its people.
5. Every house stands inside the walls, and never on a street, on the river or on another house.
6. A wall that the town has outgrown survives as a ring road.
7. The same request draws the same town, and adding an era never moves an older house.
