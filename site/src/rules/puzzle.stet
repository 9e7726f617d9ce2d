// Finds a layout's par.
import ./game { is_fewest, can_win_within, are_all_filled }
import ./layout { Layout }
import ./search

pub const highest_made_par = 16

pub type Par = Int where 1 <= it <= highest_made_par

// A layout that can be played. Only the search makes one, so none comes from a link or from
// storage.
pub type Puzzle { pub readonly layout: Layout, pub readonly par: Par }
  // It can be won in par, and in no fewer pulls.
  claim is_fewest(@layout.board(), @layout.platforms(), @par)

pub type Verdict = playable(Puzzle) | already_won | no_route

pub fn judge(layout: Layout) -> Verdict {
  claim if result is :playable(puzzle) { identical(puzzle.layout, layout) }
  claim (result is :already_won) == are_all_filled(layout.platforms(), layout.statues())
  claim (result is :no_route) == not can_win_within(layout.board(), layout.platforms(), 16)

  route = search.shortest_route(layout.board(), layout.platforms(), highest_made_par)
    else return :no_route
  if route.is_empty() { :already_won } else { :playable(Puzzle { layout, par: route.size }) }
}
