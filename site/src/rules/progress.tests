expect [5, 6, 11, 12].map(pulls => stars(pulls, 5)) == [3, 2, 2, 1]

test "progress keeps each shore's best, and goes on from the first gap" {
  var progress = Progress {}
  expect progress.next_shore() == 1 and progress.total_stars() == 0
  for (shore, pulls) in [(1, 9), (1, 5), (1, 20), (3, 30)] { progress.record(shore, pulls) }
  expect progress.best(1) == 5 and progress.best(2) is none
  expect progress.next_shore() == 2 and progress.total_stars() == 4
  for shore in 1..=12 { progress.record(shore, tour.par(shore)) }
  expect progress.next_shore() == 12 and progress.total_stars() == 36
}
