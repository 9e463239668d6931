# Notes

## Open questions
- **Is the sideways limit in pounds, or relative to a car's weight?** It's taken as a ratio (L/V):
  the sideways force on one end of a car over the weight on that end. A limit in pounds would treat
  an empty like a load, and empties are what the spec worries about.
- **May cars change places inside a block?** The spec reorders blocks, but only asks that a
  destination's cars stay together. That takes extra switching, so it's proposed only when moving
  whole blocks isn't enough.
- **Does the order of set-outs matter?** The spec gives destinations no mileposts, so the whole train
  runs the whole line, and any order of blocks is allowed.
- **Can an order that stalls pass?** It's taken that it can't, even if both limits hold.

## What must always hold
1. Every car I entered is in the proposed train exactly once.
2. The cars for one destination stay together.
3. An order passes only if no coupler is over its strength, and no car is over my sideways limit, at
   any checked position.
4. A stall is always reported, with its milepost.
5. The forces balance, at a speed that my locomotives can really hold.
6. The proposed order is never worse than the one I entered.
7. If I'm told to split the train, every car is in one cut, and every cut gets over the hill.
