// What a player is told when their orders, or a request for their plan, are refused.
import error
import ./campaign { Phase }
import ./orders { Refusal, max_stops, ticks_per_day }

pub fn not_begun() -> error.Error {
  error.conflict("The campaign is still waiting for players.", code: "too_early")
}

pub fn already_over() -> error.Error { error.conflict("The campaign is over.", code: "too_late") }

// For a day that isn't taking orders.
pub fn day_closed(phase: Phase, day: Int) -> error.Error {
  match phase {
    :gathering => not_begun()
    :marching(turn) if day > turn.day =>
      error.conflict("It's only day {turn.day}.", code: "too_early")
    :marching(turn) if day == turn.day => error.conflict(
      "That day's deadline has passed, but the server hasn't played it yet. If this lasts, the server may be full.",
      code: "too_late",
    )
    :marching(_) => error.conflict("That day's deadline has passed.", code: "too_late")
    :over(_) => already_over()
  }
}

pub fn no_town(order_index: Int) -> error.Error {
  error.bad_request("Order {order_index + 1} names a town that isn't on the map.", code: "no_town")
}

pub fn no_town_to_halt() -> error.Error {
  error.bad_request("A town to halt isn't on the map.", code: "no_town")
}

pub fn halted_twice() -> error.Error {
  error.bad_request("A town is halted twice.", code: "repeated_town")
}

pub fn two_standing_orders() -> error.Error {
  error.bad_request("A town has two standing orders.", code: "repeated_town")
}

// Orders and standing orders share these words, even those that speak of men.
pub fn flawed(refusal: Refusal) -> error.Error {
  number = refusal.order_index + 1
  match refusal.flaw {
    :no_march =>
      error.bad_request("Order {number} needs a route and at least one man.", code: "no_march")
    :no_road(leg) => error.bad_request(
      "No road leads to stop {leg + 1} of order {number} from the town before it.",
      code: "no_road",
    )
    :too_far => error.bad_request(
      "Order {number} can't be marched by dusk. A day is {ticks_per_day} miles, less 2 for each hour of waiting. A route of several days needs long_march.",
      code: "too_far",
    )
    :first_road_too_far => error.bad_request(
      "The first road of order {number} can't be finished by dusk. A day is {ticks_per_day} miles, less 2 for each hour of waiting.",
      code: "too_far",
    )
    :too_many_stops =>
      error.bad_request("Order {number} has over {max_stops} stops.", code: "too_far")
    :too_few_men => error.bad_request(
      "Order {number} needs more men than you have left in that town.",
      code: "too_few_men",
    )
  }
}
