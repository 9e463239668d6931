fn car(id: Str, pick_up: Milepost?, set_out: Milepost?) -> Vehicle {
  Vehicle { id, weight: 100, length: 60, pick_up, set_out }
}

fn described(run: Run, cars: [Vehicle]) -> List<Text> {
  of(run, cars).map(leg => {
    ids = cars_aboard([Block { destination: "A", cars }], leg).map(each => each.id)
    "{leg.from} to {leg.to}: {ids.join(" ")}"
  })
}

test "a pick-up at the start, or a set-out at the end, makes no stop" {
  cars = [car("A", none, none), car("B", 3, 1)]
  expect described(Run { from: 3, to: 1 }, cars) == ["3.00 to 1.00: A B"]
  expect described(Run { from: 3, to: 3 }, cars[..1]) == ["3.00 to 3.00: A"]
}

test "all the work at one milepost is one stop, and the cars keep their order" {
  cars = [car("A", 2, none), car("B", none, 2), car("C", 0.01, 2), car("D", 0.01, none)]
  expect described(Run { from: 0, to: 3 }, cars)
    == ["0.00 to 0.01: B", "0.01 to 2.00: B C D", "2.00 to 3.00: A D"]
}

test "legs run toward the lower mileposts too, and may have no cars" {
  expect described(Run { from: 3, to: 0 }, [car("A", 2, 1)])
    == ["3.00 to 2.00: ", "2.00 to 1.00: A", "1.00 to 0.00: "]
}

// Returns where the leg after a stop at MP 1 begins. Each letter is a 60 ft car that's set out
// there, is picked up there, rides through, or has left already.
fn start_after(letters: Str) -> Text {
  cars = letters.char_list().map(letter => match letter {
    'S' => car("S", none, 1)
    'P' => car("P", 1, none)
    'R' => car("R", none, none)
    else => car("L", none, 0.5)
  })

  legs = of(Run { from: 0, to: 2 }, cars)
  "{run_of(legs, legs.size - 1, [Block { destination: "A", cars }]).from}"
}

test start_after {
  "SR"     => "0.98"
  "RS"     => "1.00"
  "SS"     => "1.00"
  "PR"     => "1.00"
  "SPR"    => "1.00"
  "SSP"    => "1.00"
  "LSR"    => "0.98"
  "SRSR"   => "0.97"
  "SSRPPR" => "0.97"
  "PRSSR"  => "0.98"
}
