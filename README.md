# couplers

`couplers` helps the trainmaster of a short line decide what order a grain train's cars should go in.
Such a train mixes heavy loads with light empties, and an empty with many loads behind it can be pulled
off the inside of a curve.

You describe the line and the train in a text file. The program stands the train at every hundredth of a
mile of its run, and works out its steady speed and the force in every coupler. Then it looks for a
better order, and prints a plan with the worst spots, every stall, and each hill where the train must be
split.

- A **block** is all the cars for one destination. They always stay together in the train.
- A **cut** is a part of a train that can't take a hill whole. The train is split into cuts, and the
  locomotives take them over one at a time.
- **L/V** is the sideways (lateral) force on one end of a car, divided by the weight (vertical force) on
  that end. The higher it is, the nearer the car is to leaving the rails. You choose the limit.

An order **passes** if the train never stalls, no coupler is over its strength, and no vehicle is over
your L/V limit, at any checked position. Before you rely on that, read
[What a pass doesn't check](#what-a-pass-doesnt-check).

## Your first plan

This file, examples/first.txt, has four empties ahead of twelve loads, on a hill with a sharp curve:

```text
run 0 to 3                    # from milepost to milepost, in either direction
top-speed 25 mph
coupler-strength 250,000 lb   # in a pull or a push
sideways-limit 0.06           # the highest L/V that you allow

grade 0.5 to 2.5 1.1 percent  # positive if it rises toward the higher mileposts
curve 1.3 to 1.5 9 degrees    # track that isn't listed is level and straight

# pull is the most that it can keep up at a crawl, and brake is its dynamic brake, or 0.
locomotive PSL301 184 tons 68.8 ft 3,000 hp pull 83,000 lb brake 45,000 lb

# Blocks and cars go from front to rear. Tons are gross, and each word after ft is one car's ID.
destination Bell Siding
cars 31.5 tons 60 ft PSLX101 PSLX102 PSLX103 PSLX104
destination Harlan Elevator
cars 143 tons 60 ft GRNX201 GRNX202 GRNX203 GRNX204 GRNX205 GRNX206
cars 143 tons 60 ft GRNX207 GRNX208 GRNX209 GRNX210 GRNX211 GRNX212
```

From the top of the project, build the program and ask for the plan:

```sh
stet build -o tmp/couplers
tmp/couplers plan examples/first.txt
```

The second command prints this:

```text
Run:    MP 0.00 to MP 3.00 at up to 25.0 mph, checked at 301 positions
Train:  1 locomotive and 16 cars, 2,026.0 tons, 1,028.8 ft
Limits: 250,000 lb in a coupler, and L/V 0.060 sideways

AS ENTERED: FAILS
  OVER the sideways limit with its head from MP 1.33 to MP 1.54
  Slows to 14.8 mph with its head at MP 1.50
  Worst coupler forces:
    56,689 lb pull  ahead of PSLX101 at MP 1.49  head at MP 1.51  15.0 mph
  Worst sideways forces:
    L/V 0.085, 2,651 lb  on PSLX101 at MP 1.47  head at MP 1.49  14.9 mph

PROPOSED: PASSES
  This is the best of all the orders of the blocks.
  Slows to 14.8 mph with its head at MP 1.49
  Worst coupler forces:
    56,689 lb pull  ahead of GRNX201 at MP 1.49  head at MP 1.51  15.0 mph
  Worst sideways forces:
    L/V 0.019, 2,590 lb  on GRNX201 at MP 1.42  head at MP 1.44  15.2 mph

PROPOSED TRAIN, from front to rear
  Locomotives
     PSL301
  1. Harlan Elevator: 12 cars, 1,716.0 tons
     GRNX201 GRNX202 GRNX203 GRNX204 GRNX205 GRNX206 GRNX207 GRNX208
     GRNX209 GRNX210 GRNX211 GRNX212
  2. Bell Siding: 4 cars, 126.0 tons
     PSLX101 PSLX102 PSLX103 PSLX104
```

As entered, the loads pull the first empty sideways with an L/V of 0.085, which is over the limit. With
Harlan's block in front, the worst is 0.019, so the plan proposes that order. MP means milepost, and the
head is the front of the first locomotive.

## The commands

    tmp/couplers plan examples/harlan.txt            # fails as entered, and passes reordered
    tmp/couplers plan examples/one-unit.txt          # stalls, and is split on two hills
    tmp/couplers plan examples/stops.txt             # sets its loads out before the second hill
    tmp/couplers plan examples/stops.txt --brief     # the same plan, to hand to the crew
    tmp/couplers at examples/harlan.txt 10.5         # every coupler, with the head at MP 10.5
    tmp/couplers csv examples/harlan.txt --proposed  # every coupler at every position

`at` and `csv` show the train as entered, unless you add `--proposed`. `plan` exits with 0 if the
proposed train passes whole, and with 1 if it doesn't. Bad input exits with 2, and lost output with 3.

`plan --brief` leaves out the findings under the two verdicts, and their `Leg` lines, so it doesn't say
which limit is broken. A stall is always reported, so any `STALLS` lines stay. The rest is word for word:
the heading, the verdicts, the sentence about the order, every SPLIT, NO SPLIT and STOP section, and the
proposed train.

## The file

The file above has every kind of line but those for [stops](#stops). Add a line for each further grade,
curve or locomotive. A block may have several `cars` lines, with different weights and lengths.

List each car. A car's ID begins with a letter, and has no hyphen anywhere after a digit. So
`GRNX201-GRNX224`, `GRNX201-24` and `24` are refused, while `GRNX-201` and `GRNX202A` are read. That rule
doesn't apply to a locomotive's ID. Any two IDs that differ only in case, or in hyphens before their first
digit, are a repeat. So a file can't have both `GRNX201` and `grnx-201`.

A comment begins with a `#` at the start of a line, or with a `#` that stands alone as a word. So `#loads`
after a destination is part of its name: `Harlan #loads` and `Harlan #empties` are two blocks, which may
be parted.

A line that's joined to a destination's would become part of its name. So a name is refused if it has
`cars`, `set-out`, `pick-up`, `grade` or `curve`, in lower case, and then a word that begins with a digit.
`Grade 1 cars track` is read.

If the file lists grades or curves, and none touches the stretch between the `run` line's mileposts, ends
included, the plan's heading has a fourth line. It changes no verdict or exit code.

    Track:  none of the listed grades or curves is on this run

## Stops

Cars may be set out and picked up along the way. You say where under their destination:

    destination Harlan Elevator
    set-out 13                      # anywhere under it: all its cars leave with the head at MP 13
    cars 143 tons 60 ft GRNX201 GRNX202 GRNX203
    destination Coulee Co-op        # with no set-out, its cars ride to the end of the run
    cars 131.5 tons 58 ft COOP301   # with no pick-up above it, a car rides from the start
    pick-up 8.5                     # for the cars below, until the next pick-up or destination
    cars 30 tons 58 ft COOP307 COOP308

Both have to be on the run, and cars have to join before they leave. A pick-up at the run's first
milepost, or a set-out at its last, makes no stop.

Stops divide the run into legs. There's one order of all the cars, and a leg's train is that order
without the cars that aren't aboard. Each leg is checked and split as a run of its own, even if it has
only the locomotives, and an order passes only if every leg does. The plan gives its findings leg by
leg, and puts the work at each stop among the splits. This is from examples/stops.txt:

    STOP at MP 8.50
      Pick up COOP307 through COOP310, 4 cars, 120.0 tons, behind COOP306

    SPLIT the proposed train into 3 cuts, as it fails whole with its head from MP 9.27 to MP 11.60
      Cut 1: GRNX401 through GRNX206, 14 cars, 2,002.0 tons
      Cut 2: GRNX207 through GRNX219, 13 cars, 1,859.0 tons
      Cut 3: GRNX220 through PSLX112, 27 cars, 2,002.0 tons

    STOP at MP 13.00
      Set out GRNX201 through GRNX224, 24 cars, 3,432.0 tons, from behind GRNX408

"Through" goes by the order under PROPOSED TRAIN, skipping any cars that aren't aboard. That listing has
every car, and doesn't mark those that are picked up later.

A leg begins where its cars stand. For each car that stays aboard at a stop, take the length ahead of it
on arriving, less that on leaving. If the greatest is positive, the leaving leg begins that far behind
the stop, rounded up to a hundredth of a mile, and its `Leg` line gives that milepost. That depends on
the order, and may be behind the run's start, but never beyond MP 0 or MP 10,000. The heading counts the
entered order's positions.

So several legs can have one milepost. `at` prints each of their trains, in running order, and `csv` has
all of each leg's rows. A car's cell is empty where it isn't aboard.

## How the order is chosen

The program first moves whole blocks, and with up to eight it tries every order. If that isn't enough, it
tries switching the cars inside blocks so that the heaviest go first. No other switching is tried, and a
search stops at a limit on its work, so a train that would pass can still be missed.

If no order passes, the plan proposes the best one that it found, and says how to split it. That order may
fail in a different way from yours, and another may need fewer trips. But if it would take more trips than
yours, the plan keeps yours, and says why. NOTES.md has the exact rules.

## The model

- A vehicle's drag is 20 lb a ton for each percent of grade and 0.8 for each degree of curve,
  averaged over its length, plus rolling drag by the modified Davis formula for four axles.
- The locomotives are at the head. Each pulls 308 × hp ÷ mph pounds, up to its `pull`.
- The speed is the highest that they can hold, up to the top speed. If they can't hold 0.1 mph, the
  train stalls. A run at the hill gets no credit.
- Downhill, the dynamic brakes work first. The air brakes take the rest by weight.
- On a curve, the sideways force on a vehicle's end is its coupler's force times half the angle that
  the track turns beneath it.

## What a pass doesn't check

A train that passes may still stall or break a limit, so leave room in your limits for these.

**The model is of a steady pull.**
- A start isn't checked, whether from the first milepost, a stop or a split. It can pull harder than the
  plan shows.
- Backing up to the standing cars at a stop isn't checked, and nor are the locomotives' trips back for the
  next cut.
- The air brakes are assumed to be enough on any grade, and the plan doesn't say when it relies on them.
- Slack action, wind, superelevation, centrifugal force and the extra angle between a long car and a short
  one are left out.

**The checked positions don't put every car on all of the track.**
- The head stops at the run's last milepost, so the rear never reaches the last train's length of track.
- After a set-out, cars skip some track if their leg would have to begin beyond MP 0 or MP 10,000.
- A force can peak between two positions, above all on a curve that's only a hundredth of a mile long.

**Some mistakes in the file aren't caught.** Check the counts at the top of the plan, and the names under
PROPOSED TRAIN.
- A destination's name can still swallow a `locomotive` line, or a line that's joined to it with no space,
  as in `Harlancars 143`.
- A shorthand such as `x24` is read as one car, and a file that's cut short may be read with cars missing.
- Names that only look alike, such as `O'Neill` and `O’Neill`, are two destinations.

## Time and memory

A train of 150 cars on 200 miles is usually planned within a few seconds, but splitting can be slow. In
one trial, 200 loads that stalled so often that their 200 miles were one hill took over a minute. When
the best order that's found is a new one and fails, both orders have to be split, so `--proposed` takes as
long as `plan`.

`plan` keeps every leg's train in memory, which takes about 900 MB for 10,000 cars and 1,000 stops, and
9 GB if each of those cars is picked up at its own stop and rides to the end.

## What's proved

Stet's prover checks the rules below for every input, and not just for examples. They hold whenever the
program accepts a file and finishes. They take the numbers as they're read, and the model's formulas as
they're coded. Where a rule says that the plan has a line, it's proved to be somewhere in the plan. That
it's under the right heading is only tested.

- **Every car.** The train that `plan` prints has each ID from the file's `cars` lines exactly once,
  and each destination's cars are together. The headings above those IDs are only tested, and so is
  telling that two spellings are one destination, or one car.
- **IDs.** A file is only accepted if each car's ID begins with a letter and has no hyphen after a
  digit.
- **Legs.** The legs cover the run from end to end, and there's a stop just where a car joins or leaves.
  A leg's checked train is the whole order without the cars that aren't aboard, so no destination is
  parted. Each car is in it exactly once on every leg from its pick-up to its set-out, and on no other.
- **No car skips track at a stop.** Each car that stays aboard begins the leaving leg at or behind where
  it stood on arriving, unless the mileposts run out. The leg begins no farther back than that takes,
  in whole hundredths of a mile. The milepost in its `Leg` line is only tested.
- **Stops.** The set-outs and pick-ups that are worked out for a stop turn the arriving train into the
  leaving train that was checked. What the STOP section says is only tested: its milepost, that it
  lists all that work, the cars that it names, and the vehicle that they're behind.
- **Passing.** An order passes exactly when, at every checked position, it's moving, every coupler is
  within its strength, and every vehicle is within the sideways limit. The plan prints that verdict for
  both orders, and exits with 0 only if the proposed one passes.
- **Checked positions.** The train's head stands at every hundredth of a mile of every leg, wherever
  that begins.
- **Stalls.** Every checked position where the entered or the proposed train stalls is in a stall that
  has a line in the plan, and that line names its first and its last milepost.
- **Balance.** No force is left over at either end of the train, but the force in each coupler between
  is only tested. The locomotives can hold the speed that's given, and no higher one up to the top
  speed. While the train moves, their pull or braking equals its drag, unless that's more than the
  dynamic brakes can hold.
- **The proposal.** Your order is only changed for one that's better by the ranking in NOTES.md. So a
  train that passes as entered also passes as proposed. Either no order of the blocks is better than
  the best one found, or the plan says that some weren't tried.
- **Trips.** The proposed train never takes more trips than yours, as the plan would split each. But
  if yours has a NO SPLIT hill, no order counts as taking more, however many cuts it needs. The best
  order found is proposed unless it takes more trips, and then yours is, with no cars switched.
  `--proposed` picks the same train that the plan lists.
- **Splits.** Every position where the proposed train fails is in a hill, and each hill begins and ends
  with a failure. The plan has a line for every hill and every cut. Each car aboard is in one cut. Each
  cut passes at every position of its leg from a train's length before the hill to just past it, and on
  its way there from where it stands.
- **No split.** The plan only gives up on a hill if a car fails when it's taken alone, or if the leg has
  no cars. That doesn't prove that no split exists.
- **The brief plan.** Every line of it is a line of the full plan, in the same order. All that this
  list says about the plan holds for the brief one too, so it has the same verdicts, stalls, cuts,
  stops and order of cars, and `plan` exits with 0 or 1 by the same verdict.
- **Where a force is.** The greatest force and L/V are found at each position, with the vehicle that
  they're on. A vehicle's milepost is the one nearest to its middle, in either direction of travel.

## What's only tested

- That the drags, each coupler's force and the sideways forces follow the model above. They're compared
  with cases worked by hand, and with a separate floating-point model on generated trains.
- That a good file is accepted, and how its numbers, settings, grades, curves, set-outs and pick-ups
  are read. So are its odd spaces, line ends and joined lines, and the messages for its mistakes.
- That each leg's findings and splits are those of a run of just that leg, and that following the words
  of each STOP section makes the leaving train. Both are tried on generated plans.
- That every order is tried for up to eight blocks, and that with more, moving one block can't beat the
  best order found. Neither holds if the search runs out of work.
- That cars are switched inside a block only where that removes a fault, and that a failing train is
  replaced by the first that passes with one block switched.
- That cuts are even, and that with up to 300 cars they're as few as can be, and no split is missed.
- Choosing the worst spots and wording their rows, the lines for broken limits, grouping failures into
  hills, and the cars that a cut's line names. Generated plans are read back from their text, and
  compared with a plain model.
- That `--brief` leaves out the other findings and the `Leg` lines, and nothing else. Generated and
  very large plans are compared with the full plan, with those lines crossed out.
- That the heading has its `Track` line just when the run misses the chart, on generated files.
- The rest of the plan's wording, all that `at` and `csv` print, and exit codes 2 and 3.

Overflow, indexes and the ranges of numbers are checked as the program runs.

## Working on the program

`stet prove --thorough` proves the claims, and `stet test --thorough --scripts` runs the tests. One of
those runs the first plan above, just as this page shows it.

| In src/ | What's there |
|-|-|
| main.stet | The command line, which alone reads files and prints |
| input/ | The file's reader, and the rules for its IDs, names and numbers |
| job.stet, legs.stet | What was entered, its legs, and an order's *working* on each: its train and its run |
| track.stet, train.stet, balance.stet | The model, which solves the forces at one position |
| survey.stet, journey.stet | The check of an order on one leg, and on all of them |
| search.stet, splits.stet, stops.stet, plan.stet | The better order, its cuts and its work at the stops |
| report.stet, forces.stet | The words of `plan`, and of `at` and `csv` |
| commands/ | Tests of the whole program, grouped by behavior |
