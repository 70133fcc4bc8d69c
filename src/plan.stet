// Which of a player's columns leave at dawn. It's worked out from what that player knows, and the
// same plan is shown to them and played at the deadline.
import ./atlas { TownId }
import ./orders { Order }

pub type Source = order | march | standing

// `order` is the column's march for today, and `onward` is the stops after that.
pub data Departure { order: Order, onward: List<TownId>, source: Source }

pub fn draw_up(sent: [Order]) -> List<Departure> {
  sent.map(order => Departure { order, onward: [], source: :order })
}

pub fn as_orders(columns: [Departure]) -> List<Order> { columns.map(column => column.order) }
