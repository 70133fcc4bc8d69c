import ./board { Post }
import ./fixtures { board_of, held }

const three: List<Side> = [:red, :blue, :green]

// Each letter of `towns` is a town that red, blue, green or nobody holds.
fn winners(towns: Str, seated: [Side], is_last_day: Bool = false) -> List<Side>? {
  posts = towns.bytes.map(letter => match letter {
    'r' => held(:red)
    'b' => held(:blue)
    'g' => held(:green)
    else => Post {}
  })

  standings = try verdict(board_of(posts), three, seated, is_last_day)
  standings.filter(standing => standing.won).map(standing => standing.side)
}

test "two thirds of the towns win at once" {
  expect winners("rrrrrbg..", three) is none
  expect winners("rrrrrrbg.", three) == [:red]
}

test "the most towns win on the last day, and a tie is shared" {
  expect winners("rbbg.", three, is_last_day: true) == [:blue]
  expect winners("rrbgg", three, is_last_day: true) == [:red, :green]
}

test "the last side in the field wins, and one that has left can't" {
  expect winners("g....", three) == [:green]
  expect winners("rrrrb", [:blue]) == [:blue]
  expect winners("rrrrbg", [:blue, :green]) is none
  expect winners("rrrr.", [:blue]) == []
}
