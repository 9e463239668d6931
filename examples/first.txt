run 0 to 3                    # from milepost to milepost, in either direction
top-speed 25 mph
coupler-strength 250,000 lb   # in a pull or a push
sideways-limit 0.06           # the highest L/V that you allow

grade 0.5 to 2.5 1.1 percent  # positive if it rises toward the higher mileposts
curve 1.3 to 1.5 9 degrees    # track that isn't listed is level and straight

# pull is the most that it can keep up at a crawl, and brake is its dynamic brake, or 0.
locomotive PSL301 184 tons 68.8 ft 3,000 hp pull 83,000 lb brake 45,000 lb

# Blocks and cars go from front to rear. Tons are gross, and each word after ft is one car's ID.
destination Bell Siding
cars 31.5 tons 60 ft PSLX101 PSLX102 PSLX103 PSLX104
destination Harlan Elevator
cars 143 tons 60 ft GRNX201 GRNX202 GRNX203 GRNX204 GRNX205 GRNX206
cars 143 tons 60 ft GRNX207 GRNX208 GRNX209 GRNX210 GRNX211 GRNX212
