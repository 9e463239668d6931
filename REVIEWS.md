# Reviews

The owner has answered both reviews below. Five faults are mended: track skipped behind a set-out, a line
joined to a destination's, a run that's off the chart, switching only all the blocks at once, and two
spellings of one ID. `STALLS` lines stay in the brief plan. The other gaps stay as limits.

## 2027-01-09, at 4978d1a

**No bug found.** But the rules leave gaps, and the first two below can pass an unsafe train.

### For the owner to decide

The program does what the tickets, README.md and NOTES.md say in each of these. `G1 … G20` stands for
all twenty IDs, written out. The examples begin with these lines:

    run 0 to 6
    top-speed 25 mph
    coupler-strength 390,000 lb
    sideways-limit 0.15
    locomotive L1 184 tons 69 ft 3000 hp pull 83,000 lb brake 45,000 lb

1. **Cars behind a set-out skip the track that it stood on.** Both legs have the head at the stop, so
   those cars jump forward by the set-out's length. They really have to be pulled over that track.
   Should the leaving train be checked from where its cars stand, as a cut is?

       grade 2.4 to 2.7 2 percent
       destination Harlan
       set-out 3
       cars 31.5 tons 60 ft H1 … H50
       destination Port
       cars 143 tons 60 ft G1 … G20

   This PASSES with no stall, and exits with 0. `at FILE 3` has G1 at MP 2.41 on arriving, and G20 at
   MP 2.77 on leaving, so the loads never climb the hill. Without Harlan, and on `run 2.44 to 6`, the
   same loads stall from MP 2.56 to MP 2.78.

   The search takes advantage of it. With L2 and L3 like L1:

       grade 2.2 to 4 1 percent
       curve 2.6 to 2.7 14 degrees
       destination Port
       cars 31.5 tons 60 ft E1
       cars 143 tons 60 ft G1 … G25
       destination Harlan
       set-out 3
       cars 143 tons 60 ft H1 … H35

   This fails as entered. The plan puts Harlan first, leaves the empty ahead of 25 loads, and says
   PROPOSED: PASSES. E1 goes from MP 2.56 to MP 2.96 at the stop, and is never on the curve. Without
   Harlan, and on `run 2.6 to 6`, E1 has L/V 0.210 there, over the limit of 0.15.

2. **The rear never reaches the run's last train's length** (NOTES.md). Take the second example with
   `run 0 to 3` and no set-out. The same order passes, since E1 ends just short of the curve. That's only
   right if the train goes no farther. Should the plan say where the rear was last checked?
3. **A very short curve can peak between the checked positions.** Take `grade 1 to 4 1 percent`,
   `curve 2.6 to 2.61 12 degrees`, and a 31.5-ton car ahead of twenty of 143 tons, all 60 ft. The worst
   L/V is 0.064 behind a 75 ft locomotive, and 0.110 behind a 50 ft one. On a curve that's 0.02 miles
   long, the two differ by only 4%. Should short curves be checked more finely?
4. **The air brakes are assumed to be enough** (README.md). Thirty 143-ton cars with `brake 0 lb`, on
   `grade 1 to 6 -4 percent` and `run 0 to 8`, pass with "Holds 25.0 mph all the way". Should the plan
   say when it relies on them?
5. **A set-out on its destination's line is part of the name.** In examples/stops.txt,
   `destination Harlan Elevator set-out 13` makes no stop, and gives no warning. Like `x24`, and
   `O'Neill` beside `O’Neill`, it only shows in the heading or under PROPOSED TRAIN.
6. **A failing proposal can stall where the entered order doesn't** (NOTES.md, already settled). That
   was 3 of 8,000 generated plans. Each reported its stall.
7. **The brief plan doesn't say which limit is broken.** The crew is told to split, and not that the
   reason is an empty on a curve. It does keep STALLS lines, which is NOTES.md's open question.

### What was tried

- 2,000 generated files, against a floating-point model written for this review. They had both
  directions, both ends of the mileposts, one to three locomotives, 2,637 stops, 699 splits and 143
  NO SPLIT hills. Every `csv` row, verdict, stall, exit code and brief plan agreed. Following each STOP
  made the leaving train, and each cut passed. No split with fewer cuts was found, and no better order
  of up to three blocks.
- About 80 odd files and command lines: numbers, IDs, lookalike names, line ends, UTF-16, a file
  given twice over, a run that doesn't move, a folder, a pipe, misplaced options and a full disk.
- 200 trains of 90 to 150 cars, in 6 to 30 blocks, on 60 to 200 miles. None took over 5 s, and every
  order was tried wherever there were up to eight blocks.
- One slow case, not counted as a bug, since nobody would run this train. It has 200 loads and two
  locomotives, and stalls so often that its 200 miles are one hill. That takes 2 s, but 71 s with a
  mile of 2.2% under its rear, behind the run's start. A like case with 150 loads, one locomotive and
  100 miles takes 12 s.

## 2027-01-09, at 9c8e671

**No bug found.** This review looked where the one above didn't. Its gaps still stand, and here are
five more. The first can pass an unsafe train.

### For the owner to decide

The program does what README.md and NOTES.md say in each of these. The examples begin with the same five
lines as above.

1. **A train is never started from a STOP.** README.md says that the model leaves out starting, but the
   plan itself now stops the train, at stops and at splits, and gives no warning.

       curve 2.9 to 3.2 14 degrees
       destination Port
       cars 31.5 tons 60 ft E1
       cars 143 tons 60 ft G1 … G40
       pick-up 3
       cars 143 tons 60 ft G41

   This PASSES, and the empty stays ahead of 41 loads, with L/V 0.116 at worst. But it has to start from
   rest on the curve, and the locomotive's whole pull puts it at 0.184, over the limit of 0.15. To see
   that, add `grade 2 to 4 0.55 percent` and run `at FILE 3.05`. Likewise, 26 loads pass when they leave a
   stop on a 1% grade with under 1% of the pull to spare. Should a start be checked at full pull?
2. **Switching is tried in all the blocks at once, so it can miss a train that passes.** With L2 like L1:

       grade 1 to 4 1.8 percent
       curve 2.6 to 2.9 14 degrees
       destination Port
       cars 31.5 tons 60 ft E1
       cars 143 tons 60 ft G1 … G12
       destination Harlan
       cars 30 tons 42 ft S1 … S40
       cars 35 tons 89 ft F1

   The plan says PROPOSED: FAILS, and splits the train. With just Port heaviest first, it passes whole, at
   L/V 0.147. Harlan heaviest first puts the long F1 ahead of the short cars, which spoils it. That was
   3 of 3,000 generated plans. Should each block also be switched by itself?
3. **A run that's off the chart passes.** Track that isn't listed is level and straight. So
   examples/one-unit.txt with `run 100 to 124` PASSES, with no word that none of its grades or curves is
   on the run. Should the plan say so?
4. **Lost or doubled cars only show in the count.** Each of these is planned with no warning:
   - examples/one-unit.txt, cut short inside `GRNX208`. It has 20 cars, one named `GRNX20`, and PASSES.
     The whole file stalls twice. Of the 1,279 places to cut that file, 109 give a pass.
   - `destination Harlan cars 143 tons 60 ft H1 H2 H3`, where two lines were joined and another `cars`
     line follows. The three cars become part of the name.
   - `GRNX201` and `GRNX-201` in one file. They're two cars, though README.md allows either spelling.
5. **Another order may take fewer trips than the proposal** (NOTES.md, already settled). That was 36 of
   416 generated plans that had a split and three or four blocks.

The brief plan also never lists the train that leaves the first milepost. PROPOSED TRAIN has the later
pick-ups in it, unmarked, as the stops ticket asks, so the crew has to work that out from the STOP lines.

### What was tried

- 4,000 generated files, each also run the other way on a mirrored line, and with its grades and curves
  halved and scattered among the other lines. The plans agreed. In 1,000 of them the numbers were at the
  ends of their ranges, and none panicked.
- In the other 3,000, the proposed train was typed back in, and got the same findings. None of 246
  switchings was needless. No better order was found among all those of four blocks (695 files), or by
  moving one of nine or ten blocks (181 files).
- 500 way freights of 100 to 170 cars, with set-outs and pick-ups, in 8 to 90 blocks. None took over 5 s,
  and every order of eight blocks was tried. Splitting 110 to 301 cars on a long hill, with a steeper one
  just behind the stop, took under 2 s. 10,000 vehicles are read, and 10,001 are refused.
- A file cut short at every byte, reached through links, in Latin-1, or with an odd name. The program's
  own output piped back in, a closed output, odd mileposts for `at`, and destinations that look like the
  plan's own lines.
