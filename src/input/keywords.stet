// The words that a line of the file can begin with.

pub table Keyword  | word: Str          | example: Str {
  run              | "run"              | "0 to 31.5"
  top_speed        | "top-speed"        | "25 mph"
  coupler_strength | "coupler-strength" | "250,000 lb"
  sideways_limit   | "sideways-limit"   | "0.3"
  grade            | "grade"            | "3.2 to 5.1 -1.25 percent"
  curve            | "curve"            | "4 to 4.4 8 degrees"
  locomotive       | "locomotive"       | "PSL301 184 tons 69 ft 3000 hp pull 90,000 lb brake 0 lb"
  destination      | "destination"      | "Harlan Elevator"
  set_out          | "set-out"          | "13"
  pick_up          | "pick-up"          | "8.5"
  cars             | "cars"             | "143 tons 60 ft PSLX101 PSLX102"
}
