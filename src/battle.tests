fn outcome(forces: [Force]) -> List<(Bool, Men)> {
  forces.map(force => (force.wins(forces), force.toll(forces)))
}

fn afield(side: Side, men: Men) -> Force { Force { side, men } }

fn walled(side: Side, men: Men) -> Force { Force { side, men, is_behind_walls: true } }

expect outcome([afield(:red, 20), afield(:blue, 11)]) == [(true, 3), (false, 6)]
expect outcome([afield(:red, 9), afield(:blue, 9)]) == [(false, 5), (false, 5)]

test "walls make two men worth three" {
  expect outcome([walled(:red, 10), afield(:blue, 14)]) == [(true, 4), (false, 7)]
  expect outcome([walled(:red, 10), afield(:blue, 15)]) == [(false, 5), (false, 8)]
  expect outcome([walled(:red, 10), afield(:blue, 16)]) == [(false, 5), (true, 3)]
}

test "three sides each fight for themselves" {
  expect outcome([afield(:red, 9), afield(:blue, 10), afield(:gold, 9)])
    == [(false, 5), (true, 3), (false, 5)]
  expect outcome([afield(:red, 9), afield(:blue, 2), afield(:gold, 9)])
    == [(false, 5), (false, 1), (false, 5)]
}

test "at most one side wins, and it has men left" (a: u8, b: u8, c: u8, is_behind_walls: Bool) {
  forces = [Force { side: :red, men: a, is_behind_walls }, afield(:blue, b), afield(:gold, c)]
  expect forces.count(force => force.wins(forces)) <= 1
  for force in forces {
    expect force.toll(forces) <= force.men
    if force.wins(forces) { expect force.toll(forces) < force.men }
  }
}
