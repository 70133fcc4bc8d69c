// Small maps and boards for tests of the rules.
import ./atlas { Atlas, Road, RoadLength, Town, TownId }
import ./board { Board, Men, Post }
import ./orders { Order, WaitHours }
import ./side { Side }

// Towns named A, B, C and so on in a row, with that much grain and roads of one length.
pub fn row_of(grain: [u8], miles: RoadLength = 4) -> Atlas {
  Atlas {
    towns: List.filled_by(grain.size, id => Town { name: "ABCDEFGH"[id..id + 1], grain: grain[id] }),
    roads: List.filled_by(grain.size - 1, id => Road { a: id, b: id + 1, miles }),
  }
}

pub fn held(side: Side, men: Men = 0) -> Post { Post { holder: side, men } }

pub fn board_of(posts: [Post]) -> Board { Board { posts } }

pub fn send(men: Men, from: TownId, route: [TownId], wait_hours: WaitHours = 0) -> Order {
  Order { from, men, route, wait_hours }
}
