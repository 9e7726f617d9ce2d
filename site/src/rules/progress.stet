// The player's best result on each shore.
import json { Json }
import ./atlas
import ./game { Game }
import ./tour

// Other files can add a best only through `record_win`, which needs a game that has been won.
pub type Progress { pub readonly fewest_pulls: Map<Int, Int> = Map() }
pub Progress is Json

pub fn Progress.new() -> Progress { Progress {} }

pub fn Progress.best(self, shore: Int) -> Int? { @fewest_pulls.get(shore) }

pub fn Progress.record_win(edit self, shore: Int, game: Game) {
  proved require game.is_won()
  claim @best(shore) == min(game.pulls.size, old @best(shore) else game.pulls.size)
  claim every other: Int { other == shore or @best(other) == old @best(other) }

  @record(shore, game.pulls.size)
}

fn Progress.record(edit self, shore: Int, pulls: Int) {
  // A best is never lost or made worse, and a win on one shore changes no other.
  claim @best(shore) == min(pulls, old @best(shore) else pulls)
  claim every other: Int { other == shore or @best(other) == old @best(other) }

  if @best(shore) is some(best) and best <= pulls { return }
  @fewest_pulls[shore] = pulls
}

// Where to go on from: the first shore that hasn't been won, or the last if they all have.
pub fn Progress.next_shore(self) -> tour.Number {
  for number in 1..tour.count {
    if @best(number) is none { return number }
  }

  tour.count
}

pub data Win { key shore: atlas.Number, best: Int }

pub fn Progress.uncharted_wins(self) -> List<Win> {
  claim every win in result { win.shore > tour.count and @best(win.shore) == win.best }
  claim every shore in tour.count + 1..=atlas.count {
    if @best(shore) is some(best) { result.has(Win { shore, best }) }
  }

  claim every i in 1..result.size { result[i - 1].shore < result[i].shore }

  var wins = List<Win>()
  for shore in tour.count + 1..=atlas.count {
    if @best(shore) is some(best) { wins.push(Win { shore, best }) }
  }

  wins
}

pub fn Progress.stars_on(self, shore: tour.Number) -> Int {
  stars(@best(shore) else return 0, tour.par(shore))
}

pub fn Progress.total_stars(self) -> Int {
  var total = 0
  for number in 1..=tour.count { total += @stars_on(number) }
  total
}

// A win within this many pulls of par earns two stars.
pub const near_par = 6

pub fn stars(pulls: Int, par: Int) -> Int {
  if pulls <= par { 3 } else if pulls <= par + near_par { 2 } else { 1 }
}
