# Reviews

## 2027-01-09, at 4978d1a

**No bug found.** But the rules leave gaps, and the first two below can pass an unsafe train.

### For the owner to decide

The program does what the tickets, README.md and NOTES.md say in each of these. `G1 … G20` stands for
all twenty IDs, written out. The examples begin with these lines:

    run 0 to 6
    top-speed 25 mph
    coupler-strength 390,000 lb
    sideways-limit 0.15
    locomotive L1 184 tons 69 ft 3000 hp pull 83,000 lb brake 45,000 lb

1. **Cars behind a set-out skip the track that it stood on.** Both legs have the head at the stop, so
   those cars jump forward by the set-out's length. They really have to be pulled over that track.
   Should the leaving train be checked from where its cars stand, as a cut is?

       grade 2.4 to 2.7 2 percent
       destination Harlan
       set-out 3
       cars 31.5 tons 60 ft H1 … H50
       destination Port
       cars 143 tons 60 ft G1 … G20

   This PASSES with no stall, and exits with 0. `at FILE 3` has G1 at MP 2.41 on arriving, and G20 at
   MP 2.77 on leaving, so the loads never climb the hill. Without Harlan, and on `run 2.44 to 6`, the
   same loads stall from MP 2.56 to MP 2.78.

   The search takes advantage of it. With L2 and L3 like L1:

       grade 2.2 to 4 1 percent
       curve 2.6 to 2.7 14 degrees
       destination Port
       cars 31.5 tons 60 ft E1
       cars 143 tons 60 ft G1 … G25
       destination Harlan
       set-out 3
       cars 143 tons 60 ft H1 … H35

   This fails as entered. The plan puts Harlan first, leaves the empty ahead of 25 loads, and says
   PROPOSED: PASSES. E1 goes from MP 2.56 to MP 2.96 at the stop, and is never on the curve. Without
   Harlan, and on `run 2.6 to 6`, E1 has L/V 0.210 there, over the limit of 0.15.

2. **The rear never reaches the run's last train's length** (NOTES.md). Take the second example with
   `run 0 to 3` and no set-out. The same order passes, since E1 ends just short of the curve. That's only
   right if the train goes no farther. Should the plan say where the rear was last checked?
3. **A very short curve can peak between the checked positions.** Take `grade 1 to 4 1 percent`,
   `curve 2.6 to 2.61 12 degrees`, and a 31.5-ton car ahead of twenty of 143 tons, all 60 ft. The worst
   L/V is 0.064 behind a 75 ft locomotive, and 0.110 behind a 50 ft one. On a curve that's 0.02 miles
   long, the two differ by only 4%. Should short curves be checked more finely?
4. **The air brakes are assumed to be enough** (README.md). Thirty 143-ton cars with `brake 0 lb`, on
   `grade 1 to 6 -4 percent` and `run 0 to 8`, pass with "Holds 25.0 mph all the way". Should the plan
   say when it relies on them?
5. **A set-out on its destination's line is part of the name.** In examples/stops.txt,
   `destination Harlan Elevator set-out 13` makes no stop, and gives no warning. Like `x24`, and
   `O'Neill` beside `O’Neill`, it only shows in the heading or under PROPOSED TRAIN.
6. **A failing proposal can stall where the entered order doesn't** (NOTES.md, already settled). That
   was 3 of 8,000 generated plans. Each reported its stall.
7. **The brief plan doesn't say which limit is broken.** The crew is told to split, and not that the
   reason is an empty on a curve. It does keep STALLS lines, which is NOTES.md's open question.

### What was tried

- 2,000 generated files, against a floating-point model written for this review. They had both
  directions, both ends of the mileposts, one to three locomotives, 2,637 stops, 699 splits and 143
  NO SPLIT hills. Every `csv` row, verdict, stall, exit code and brief plan agreed. Following each STOP
  made the leaving train, and each cut passed. No split with fewer cuts was found, and no better order
  of up to three blocks.
- About 80 odd files and command lines: numbers, IDs, lookalike names, line ends, UTF-16, a file
  given twice over, a run that doesn't move, a folder, a pipe, misplaced options and a full disk.
- 200 trains of 90 to 150 cars, in 6 to 30 blocks, on 60 to 200 miles. None took over 5 s, and every
  order was tried wherever there were up to eight blocks.
- One slow case, not counted as a bug, since nobody would run this train. It has 200 loads and two
  locomotives, and stalls so often that its 200 miles are one hill. That takes 2 s, but 71 s with a
  mile of 2.2% under its rear, behind the run's start. A like case with 150 loads, one locomotive and
  100 miles takes 12 s.
