# couplers

Stands a freight train at every hundredth of a mile of its run, and solves its steady speed and the
force in every coupler. Then it looks for an order of the blocks in which empties aren't dragged off
curves. It reports the worst spots, every stall, and each hill where the train must be split.

    stet build -o tmp/couplers
    tmp/couplers plan examples/harlan.txt            # fails as entered, and passes reordered
    tmp/couplers plan examples/one-unit.txt          # stalls, and is split on two hills
    tmp/couplers at examples/harlan.txt 10.5         # every coupler, with the head at MP 10.5
    tmp/couplers csv examples/harlan.txt --proposed  # every coupler at every position

`at` and `csv` show the train as entered, unless you add `--proposed`. `plan` exits with 0 if the
proposed train passes whole, and with 1 if it doesn't. Bad input exits with 2, and lost output with 3.

## The file

    run 0 to 5                      # from milepost to milepost, in either direction
    top-speed 25 mph
    coupler-strength 250,000 lb     # in a pull or a push
    sideways-limit 0.15             # L/V: sideways force on a car's end, over the weight on that end

    grade 1 to 3.4 1.1 percent      # positive if it rises toward the higher mileposts
    curve 2.3 to 2.5 9 degrees      # track that isn't listed is level and straight

    # pull is the most that it can keep up at a crawl, and brake is its dynamic brake, or 0.
    locomotive PSL301 184 tons 68.8 ft 3,000 hp pull 83,000 lb brake 45,000 lb

    # Blocks and cars go from front to rear. Tons are gross, and an ID is one word.
    destination Bell Siding
    cars 31.5 tons 60 ft PSLX101 PSLX102
    destination Harlan Elevator
    cars 143 tons 60 ft GRNX201 GRNX202 GRNX203
    cars 131.5 tons 58 ft COOP301

## The model

- A vehicle's drag is 20 lb a ton for each percent of grade and 0.8 for each degree of curve,
  averaged over its length, plus rolling drag by the modified Davis formula for four axles.
- The locomotives are at the head. Each pulls 308 × hp ÷ mph pounds, up to its `pull`.
- The speed is the highest that they can hold, up to the top speed. If they can't hold 0.1 mph, the
  train stalls. A run at the hill gets no credit.
- Downhill, the dynamic brakes work first. The air brakes take the rest by weight, and are assumed
  to be enough.
- On a curve, the sideways force on a vehicle's end is its coupler's force times half the angle that
  the track turns beneath it.

It's a steady-state model. It leaves out starting, slack action, wind, superelevation, centrifugal
force and the extra angle between a long car and a short one, so leave room for those in your limits.

## What's proved

- The proposed train has every car that was read exactly once. Each destination's cars are together.
- An order passes exactly when, at every hundredth of a mile, it's moving, every coupler is within
  its strength, and every vehicle is within the sideways limit. Nothing is said about the track
  between those positions.
- Every position where the entered or the proposed train stalls is in a stall that has its own line
  in the plan. The wording of that line, with its mileposts, is only tested.
- No force is left over at either end of the train. The locomotives can hold the speed that's given, and
  couldn't hold 0.1 mph more, unless it's the top speed.
- Every position where the proposed train fails is in one of the plan's hills. A split has each car in
  one cut, and each cut passes at every position at which it's checked.

## What's only tested

- That the drags and each coupler's force follow the model above. They're compared with cases worked
  by hand, and with a separate floating-point model on generated trains.
- That the proposal is no worse than the order entered, and is the best when the plan says so. It's
  compared with trying every order of up to four blocks.
- Reading the file, choosing the worst spots, choosing the positions at which cuts are checked, the
  exit codes, and all the printed text.

Overflow and indexes are checked as the program runs.
