# The same cars as in one-unit.txt, with some set out and picked up along the way.
run 0 to 24
top-speed 25 mph
coupler-strength 250,000 lb
sideways-limit 0.15

# A grade is positive if it rises toward the higher mileposts.
grade 2.1 to 4.6 0.35 percent
grade 6 to 8.2 -0.9 percent
grade 9 to 11.4 1.1 percent   # out of the river valley
grade 14 to 15.5 -0.4 percent
grade 18.2 to 19.9 0.7 percent

curve 3.2 to 3.5 3 degrees
curve 7.4 to 7.65 6 degrees
curve 10.3 to 10.5 9 degrees
curve 19 to 19.3 5 degrees

locomotive PSL301 184 tons 68.8 ft 3,000 hp pull 83,000 lb brake 45,000 lb

destination Bell Siding
cars 31.5 tons 60 ft PSLX101 PSLX102 PSLX103 PSLX104 PSLX105 PSLX106 PSLX107 PSLX108
cars 31.5 tons 60 ft PSLX109 PSLX110 PSLX111 PSLX112

destination Harlan Elevator
set-out 13
cars 143 tons 60 ft GRNX201 GRNX202 GRNX203 GRNX204 GRNX205 GRNX206 GRNX207 GRNX208
cars 143 tons 60 ft GRNX209 GRNX210 GRNX211 GRNX212 GRNX213 GRNX214 GRNX215 GRNX216
cars 143 tons 60 ft GRNX217 GRNX218 GRNX219 GRNX220 GRNX221 GRNX222 GRNX223 GRNX224

destination Coulee Co-op
cars 131.5 tons 58 ft COOP301 COOP302 COOP303 COOP304 COOP305 COOP306
pick-up 8.5
cars 30 tons 58 ft COOP307 COOP308 COOP309 COOP310

destination Prairie Junction
cars 143 tons 60 ft GRNX401 GRNX402 GRNX403 GRNX404 GRNX405 GRNX406 GRNX407 GRNX408
