// Where everyone stands between one day and the next. The men in a town are its holder's column.
import ./atlas { Atlas, TownId }
import ./side { Side }

pub type Men = Size

pub data Post { holder: Side? = none, men: Men = 0 }

// There's a post for each town in the atlas, in the same order.
pub data Board { posts: List<Post> }

pub const starting_men = 40

pub fn Board.opening(atlas: Atlas) -> Board {
  Board {
    posts: atlas.towns.map(town => Post {
      holder: town.capital_of,
      men: if town.capital_of is none { 0 } else { starting_men },
    }),
  }
}

pub fn Board.is_held(self, town: TownId, by: Side) -> Bool { @posts[town].holder == by }

pub fn Board.men_in(self, town: TownId, side: Side) -> Men { @posts[town].men_of(side) }

pub fn Post.men_of(self, side: Side) -> Men {
  if @holder == side { @men } else { 0 }
}

pub spec fn men_posted(posts: [Post], side: Side) -> Int { posts.sum(post => post.men_of(side)) }

pub fn Board.town_count(self, side: Side) -> Size { @posts.count(post => post.holder == side) }
