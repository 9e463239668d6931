# Notes

## Open questions
None.

## What must always hold
1. Every car I entered is in the proposed train exactly once. It's in the checked train exactly once on
   every leg from its pick-up to its set-out, and on no other leg.
2. The cars for one destination stay together, on every leg.
3. An order passes only if no coupler is over its strength, and no car is over my sideways limit, at
   any checked position of any leg, wherever that begins.
4. A stall is always reported, with its milepost, wherever on a leg it is, even in the brief plan.
5. The forces balance, at a speed that my locomotives can really hold.
6. The proposed train is never worse than the one I entered, and never takes more trips.
7. If I'm told to split the train, every car aboard is in one cut, and every cut gets over the hill.
8. A file is never planned if a car's ID doesn't begin with a letter, or has a hyphen after a digit.
9. `--proposed` shows the train that the plan lists.
10. Doing what a STOP section says turns the arriving train into the leaving train that was checked.
11. Every line of the brief plan is a line of the full plan for that file, in the same order. `--brief`
    never changes a verdict, the proposed train or the exit code.
12. No car skips track at a stop. Each car that stays aboard begins the leaving leg at or behind where it
    stood on arriving, unless the mileposts run out.

## Other rules

### Choosing the order
- **Ranking.** One order is better than another if it has fewer kinds of fault (stall, coupler,
  sideways), then a lower worst L/V, and then less force over the coupler strength. A tie keeps the
  entered order. Kinds of fault count alike, so a failing proposal may trade one for another, or overload
  a coupler further, since it's split before it gets there. All the legs' positions count together, so a
  better order may be worse on one leg.
- **Moving blocks.** Any order of the blocks is allowed, since cars are set out and picked up anywhere in
  the train. The work at a stop doesn't count for or against an order, but the track that it makes a leg
  begin on does. With more than eight blocks, the search tries the heaviest blocks first, and then moves
  one block at a time until no single move helps.
- **Switching.** Cars go heaviest first only if that removes a kind of fault. That's tried in all the
  blocks at once, and then undone in each block that can do without it, until none can. If the best train
  still fails, even one that would take more trips, each block that isn't already heaviest first is tried
  that way by itself, in the entered order of the blocks and then in that train's. The first that passes is
  proposed. Switching takes no notice of pick-ups, so cars that join together may go into several places
  in their block.
- **Work.** A search's limit on work is fixed, and only a huge train or line reaches it. Trying each block
  by itself is a search of its own, with its own limit.
- **Trips.** An order's extra trips are its cuts less one, added up over the hills of all its legs, as the
  plan would split it. An order with a NO SPLIT hill takes more than any without one, and two that have
  one count as equal, since neither gets to the end of the run. The best order is chosen without regard to
  trips. If it takes more than the entered order, that's proposed with no cars switched, and no third
  order is considered.

### Splitting
Each of these is about one leg and its train.
- A split is worked out wherever the proposed train fails, whether it stalls or breaks a limit.
  Failures within a train's length of each other are one hill.
- Cuts keep the proposed order and may divide a block. There are as few as there can be, and they're of
  about equal weight if those pass. A train of over 300 cars is split a quicker way, which may use more
  cuts or miss a split.
- The train is split where it last passes, or at the leg's first milepost. Behind that milepost, a cut is
  checked only from where it stands.

### Forces and findings
- A leg that begins behind its stop has its whole train from there, with the cars picked up at that stop.
  If no car stays aboard, the leg begins at the stop.
- Grades and curves outside the run count where the train stands on them. But for the `Track` line, one
  that's wholly behind the run's first milepost isn't on the run, and one of 0 counts as listed.
- Left and right curves aren't told apart, so a reverse curve counts as one long curve.
- In a stall the locomotives pull with all that they have, and the shortfall is shared by weight.
- Up to three worst spots of each kind are listed for a leg, one for each stretch where the force is over
  a third of its peak.
- `at` refuses a milepost that none of that order's legs has, as being off the run.

### Reading the file
- The file is refused if it repeats a setting or a destination, if two grades or two curves overlap, or
  if a destination has no cars. No setting has a default.
- Every ID, even a locomotive's, has only letters, digits and hyphens, has at least one digit, and can't
  be repeated.
- In a destination's name, any kind of space parts two words, and invisible characters are ignored. That's
  so both in looking for a repeat and in looking for a joined line.
- A pick-up at the run's last milepost, or at its own cars' set-out, is refused, and so is any set-out or
  pick-up on a run that doesn't move. A destination's pick-ups may come in any order, and may repeat a
  milepost.
- Lines end with LF or CR LF. A line with any other kind of break inside it is refused, even a comment.
- A number may have commas, but only between thousands. It's refused, and never rounded, outside these
  ranges and places: mileposts 0 to 10,000.00, grades within 15.00%, curves to 60.00 degrees, 1 to 1,000.0
  tons, 10 to 500.0 ft, 1 to 150.0 mph, 20,000 hp, 1,000,000 lb, and L/V 2.000. A train has at most 10,000
  vehicles.
