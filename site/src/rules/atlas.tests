test "the first shores are the tour's" {
  expect shore(12).name == "The Whole Family" and shore(13).name == "Heron Sound"
}

// Nothing but this shows that the search for each shore comes to an end, so it tries them all.
test "every uncharted shore can be won in par, and in no fewer pulls" {
  set_time_limit(300s)
  for number in tour.count + 1..=count {
    Shore { game, par, .. } = shore(number)
    expect game.platforms.size == 2 and 8 <= par <= 12
    expect search.shortest_route(game.board, game.platforms, par)?.size == par
  }
}
