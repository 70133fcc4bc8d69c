import random
import ./atlas { Road }
import ./board { Post }
import ./fixtures { board_of, held, random_orders, row_of, send }
import ./orders { Order }
import ./side { SideCount }
import ./survey

fn reds_report(atlas: Atlas, posts: [Post], orders: [(Side, List<Order>)]) -> Report {
  write(atlas, day.resolve(atlas, board_of(posts), Map.of_pairs(orders)), 1, :red)
}

test "a report tells of a meeting on the road" {
  posts = [held(:red, 11), held(:blue, 20), held(:blue, 7)]
  report = reds_report(row_of([8, 20, 7]), posts, [
    (:red, [send(6, 0, [1])]),
    (:blue, [send(5, 1, [0], 1)]),
  ])
  expect json.parse(json.encode(report)).at("battles").item(0).json()
    == `{"minutes_after_dawn":90,`
      + `"place":{"road":{"from":"A","to":"B","miles_along":3}},"forces":[`
      + `{"side":"red","men":6,"behind_walls":false,"fallen":1,"won":true},`
      + `{"side":"blue","men":5,"behind_walls":false,"fallen":3,"won":false}]}`
  expect report.battles[1].place == :town("B") and report.battles.size == 2
  expect report.columns[0] == ColumnNews {
    from: "A",
    route: ["B"],
    men: 6,
    fallen: 4,
    surrendered: 0,
    was_beaten: true,
    captured: [],
    camp: "A",
  }

  expect report.supplies == [SupplyNews { town: "A", fed: 7, hungry: 0, starved: 0, recruited: 0 }]
  expect report.towns == [
    Sighting { town: "A", holder: :red, men: 7 },
    Sighting { town: "B", holder: :blue, men: 17 },  // 14 stayed, 2 fell back and 1 is new.
  ]
}

test "what happens out of sight leaves no trace, even in a side's own empty town" {
  atlas = row_of([20, 0, 0, 0, 30, 30])
  posts = [held(:red, 10), held(:red), held(:red), Post {}, held(:blue, 9), held(:gold, 5)]
  unseen = each([send(9, 4, [5])], [send(9, 4, [3, 2])])
  expect reds_report(atlas, posts, [(:blue, unseen)]) == reds_report(atlas, posts, [])
  expect reds_report(atlas, posts, [(:blue, [send(9, 4, [3, 2, 1])])])
    != reds_report(atlas, posts, [])
}

test "the order of two battles at one time doesn't tell where the attackers set out" {
  var star = row_of([0, 0, 0, 20, 20])
  star.roads = [0, 1, 3, 4].map(town => Road { a: town, b: 2, miles: 4 })
  posts = [held(:blue, 5), held(:blue, 5), held(:blue), held(:red, 9), held(:red, 9)]
  one = reds_report(star, posts, [(:blue, [send(5, 0, [2, 3]), send(5, 1, [2, 4])])])
  other = reds_report(star, posts, [(:blue, [send(5, 0, [2, 4]), send(5, 1, [2, 3])])])
  expect one == other
  expect one.battles.map(battle => battle.place) == [:town("D"), :town("E")]
}

test "a report's lines add up to its roll, and give the true columns" (
  seed: Int,
  sides: SideCount,
) {
  atlas = survey.draw_map(seed, sides)
  var rng = random.new(seed), board = Board.opening(atlas)
  for number in 1..=8 {
    given = Map.of(Side.all, side => (side, random_orders(edit rng, atlas, board, side)))
    today = day.resolve(atlas, board, given)
    board = today.night
    for side in Side.all {
      report = write(atlas, today, number, side)
      expect report.men_by_town(atlas) == board.posts.map(post => post.men_of(side))
      expect report.roll == Roll {
        at_dawn: report.columns.sum(column => column.men),
        recruited: report.supplies.sum(news => news.recruited),
        fallen: report.columns.sum(column => column.fallen),
        surrendered: report.columns.sum(column => column.surrendered),
        starved: report.supplies.sum(news => news.starved),
        present: report.men_by_town(atlas).sum(),
      }
    }
  }
}
