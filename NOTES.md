# Notes

## Open questions
None.

## What must always hold
1. Every car I entered is in the proposed train exactly once.
2. The cars for one destination stay together, on every leg.
3. An order passes only if no coupler is over its strength, and no car is over my sideways limit, at
   any checked position of any leg, wherever that begins.
4. A stall is always reported, with its milepost, wherever on a leg it is, even in the brief plan.
5. The forces balance, at a speed that my locomotives can really hold.
6. The proposed order is never worse than the one I entered.
7. If I'm told to split the train, every car aboard is in one cut, and every cut gets over the hill.
8. A file is never planned if a car's ID doesn't begin with a letter, or has a hyphen after a digit.
9. The proposed train never takes more trips than the one I entered.
10. `--proposed` shows the train that the plan lists.
11. Each car is in the checked train exactly once on every leg from its pick-up to its set-out, and on
    no other leg.
12. Doing what a STOP section says turns the arriving train into the leaving train that was checked.
13. Every line of the brief plan is a line of the full plan for that file, in the same order.
14. `--brief` never changes a verdict, the proposed train or the exit code.
15. No car skips track at a stop. Each car that stays aboard begins the leaving leg at or behind where it
    stood on arriving, unless the mileposts run out.

## Other rules
- The sideways limit is L/V, and not pounds. An order that stalls doesn't pass, even if both limits hold.
- Cars are set out and picked up anywhere in the train, so any order of the blocks is allowed. The work
  at a stop doesn't count for or against an order, but the track that it makes a leg begin on does.
- Each leg is checked and split as a run of its own, from where it begins. So where a rule below is about
  positions, hills or worst spots, the run is the leg, and the train is the one on that leg.
- A leg that begins behind its stop has its whole train from there, with the cars picked up at that stop.
  Backing up to there isn't checked. If no car stays aboard, the leg begins at the stop.
- `at` refuses a milepost that none of that order's legs has, as being off the run.
- The head goes from the run's first milepost to its last, so the rear never reaches the last train's
  length of track. Grades and curves outside the run count where the train stands on them.
- For the `Track` line, a grade or a curve of 0 counts as listed, and one that's wholly behind the `run`
  line's first milepost isn't on the run, even if the train stands on it.
- One order is better than another if it has fewer kinds of fault (stall, coupler, sideways), then a
  lower worst L/V, and then less force over the coupler strength. A tie keeps the entered order.
  All the legs' positions count together, so a better order may be worse on one leg.
- Kinds of fault count alike, so a failing proposal may trade one for another. It may also overload a
  coupler further, since it's split before it gets there.
- An order's extra trips are its cuts less one, added up over the hills of all its legs, as the plan
  would split it. An order with a NO SPLIT hill on any leg takes more than any without one, and two that
  have one count as equal, since neither gets to the end of the run.
- The best order is chosen without regard to trips. If it takes more than the entered order, that's
  proposed instead, with no cars switched, and the plan says why. No third order is considered.
- Every order is tried for up to eight blocks. With more, the search tries the heaviest blocks first,
  and then moves one block at a time. It stops when no single move helps, so it can miss an order that
  passes. Any search stops after a fixed amount of work, which only a huge train or line reaches. The
  plan says when orders of the blocks, as entered, were left untried.
- Inside a block, the only other order that's tried is heaviest first. It's proposed only if it removes
  a kind of fault, and is then undone in each block that can do without it, until none can. It takes no
  notice of pick-ups, so cars that join together may go into several places in their block.
- Each block is tried heaviest first by itself before trips are compared. So that's done in the best
  order found even if it would take more trips. A block that's already heaviest first is skipped. These
  tries are a search of their own, with their own limit on work.
- A split is worked out wherever the proposed train fails, whether it stalls or breaks a limit.
  Failures within a train's length of each other are one hill.
- Cuts keep the proposed order and may divide a block. There are as few as there can be, and they're of
  about equal weight if those pass. A train of over 300 cars is split a quicker way, which may use more
  cuts or miss a split.
- Each cut is checked from a whole train's length before the hill to just past it. The train is split
  where it last passes, or at the run's first milepost. Behind that milepost, a cut is checked only from
  where it stands. The locomotives' trips back aren't checked.
- Up to three worst spots of each kind are listed, one for each stretch where the force is over a third
  of its peak.
- In a stall the locomotives pull with all that they have, and the shortfall is shared by weight.
- Left and right curves aren't told apart, so a reverse curve counts as one long curve.
- The file is refused if it repeats a setting, a destination or an ID (even a locomotive's), if two
  grades or two curves overlap, or if a destination has no cars. No setting has a default.
  Destinations that differ only in their kind of spaces, or in invisible characters, are a repeat.
- In looking for a line that's joined to a destination's, any kind of space parts two words, and invisible
  characters are ignored.
- A pick-up at the run's last milepost, or at its own cars' set-out, is refused, as it isn't reached
  before they leave. A destination's pick-ups may come in any order, and may repeat a milepost.
- On a run that doesn't move, any set-out or pick-up is refused.
- An ID has letters, digits and hyphens, with at least one digit. A comment begins with `#` at the start
  of a line, or with `#` as a word by itself. So `#loads` after a destination is part of its name.
- Lines end with LF or CR LF. A line with any other kind of break inside it is refused, even a comment.
- A number may have commas, but only between thousands.
- Numbers are refused, and never rounded, outside these ranges and places: mileposts 0 to 10,000.00,
  grades within 15.00%, curves to 60.00 degrees, 1 to 1,000.0 tons, 10 to 500.0 ft, 1 to 150.0 mph,
  20,000 hp, 1,000,000 lb, and L/V 2.000. A train has at most 10,000 vehicles.
