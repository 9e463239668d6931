fn car(id: Str, pick_up: Milepost?, set_out: Milepost?) -> Vehicle {
  Vehicle { id, weight: 100, length: 60, pick_up, set_out }
}

fn described(run: Run, cars: [Vehicle]) -> List<Text> {
  of(run, cars).map(leg => {
    ids = cars_aboard([Block { destination: "A", cars }], leg).map(each => each.id)
    "{leg.from} to {leg.to}: {ids.join(" ")}"
  })
}

test "a pick-up at the start, or a set-out at the end, makes no stop" {
  cars = [car("A", none, none), car("B", 3, 1)]
  expect described(Run { from: 3, to: 1 }, cars) == ["3.00 to 1.00: A B"]
  expect described(Run { from: 3, to: 3 }, cars[..1]) == ["3.00 to 3.00: A"]
}

test "all the work at one milepost is one stop, and the cars keep their order" {
  cars = [car("A", 2, none), car("B", none, 2), car("C", 0.01, 2), car("D", 0.01, none)]
  expect described(Run { from: 0, to: 3 }, cars)
    == ["0.00 to 0.01: B", "0.01 to 2.00: B C D", "2.00 to 3.00: A D"]
}

test "legs run toward the lower mileposts too, and may have no cars" {
  expect described(Run { from: 3, to: 0 }, [car("A", 2, 1)])
    == ["3.00 to 2.00: ", "2.00 to 1.00: A", "1.00 to 0.00: "]
}
