import ./fixtures { row_of, send, send_far }

fn flaw_in(orders: [Order]) -> Flaw? {
  refusal(row_of([0, 0, 0, 0, 0]), [10, 5, 0, 0, 0], orders)?.flaw
}

test "an order has to follow roads, and end by dusk" {
  expect flaw_in([send(10, 0, [1, 2, 3])]) is none
  expect flaw_in([send(10, 0, [1, 0, 1])]) is none
  expect flaw_in([send(10, 0, [1], wait_hours: 4)]) is none
  expect flaw_in([send(10, 0, [1, 2, 3, 4])]) == :too_far
  expect flaw_in([send(10, 0, [1], wait_hours: 5)]) == :too_far
  expect flaw_in([send(10, 0, [1, 3])]) == :no_road(1)
  expect flaw_in([send(10, 0, [0])]) == :no_road(0)
  expect flaw_in([send(10, 0, [])]) == :no_march
  expect flaw_in([send(0, 0, [1])]) == :no_march
}

test "a long march has to follow roads all the way, and finish its first by dusk" {
  expect flaw_in([send_far(10, 0, [1, 2, 3, 4], wait_hours: 4)]) is none
  expect flaw_in([send_far(10, 0, [1, 2, 3, 4], wait_hours: 5)]) == :first_road_too_far
  expect flaw_in([send_far(10, 0, [1, 2, 3, 4, 2])]) == :no_road(4)
  expect flaw_in([send_far(10, 0, [])]) == :no_march
  expect flaw_in([send_far(10, 0, List.filled_by(20, stop => 1 - stop % 2))]) is none
  expect flaw_in([send_far(10, 0, List.filled_by(21, stop => 1 - stop % 2))]) == :too_many_stops
}

test "no man is given two orders" {
  expect flaw_in([send(6, 0, [1]), send(4, 0, [1, 2]), send(5, 1, [2])]) is none
  expect flaw_in([send(6, 0, [1]), send(5, 0, [1, 2])]) == :too_few_men
  expect flaw_in([send(1, 2, [3])]) == :too_few_men

  // Those who arrive during the day can't be sent on by another order.
  expect flaw_in([send(10, 0, [1]), send(15, 1, [2], wait_hours: 2)]) == :too_few_men
}

test "a column waits, marches a mile each tick, and then stays" {
  atlas = row_of([0, 0, 0])
  order = send(1, 2, [1, 0], wait_hours: 1)
  expect order.spot_at(atlas, 2) == :town(2)
  expect order.spot_at(atlas, 3) == :road(Milestone { from: 1, to: 2, miles_along: 3 })
  expect order.spot_at(atlas, 6) == :town(1)
  expect order.spot_at(atlas, 9) == :road(Milestone { from: 0, to: 1, miles_along: 1 })
  expect order.spot_at(atlas, each(10, 11, 12)) == :town(0)
}
