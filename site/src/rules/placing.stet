// Finds places for a layout's platforms that give it the par that's asked for.
import ./board { Board }
import ./game {
  Platform, are_all_filled, can_win_within, has_a_platform_each, is_fewest, platforms_under,
  route_wins,
}
import ./grid { Side, inland }
import ./layout { Layout, Pair }
import ./puzzle { Par }
import ./search { Visit }
import ./statue { Statue }

part proofs/placing

pub type Answer = moved(Layout) | no_other | no_placing

// The placing that comes after the present one, so that asking again goes through them all.
pub fn next(layout: Layout, par: Par) -> Answer {
  claim if result is :moved(moved) {
    differ_only_in_platforms(moved, layout)
      and is_fewest(layout.board(), moved.platforms(), par)
      and not is_same_placing(moved.platforms(), layout.platforms())
  }

  // It gives up only if there's no placing with this par, or none but the present one.
  claim every other: Layout {
    if differ_only_in_platforms(other, layout)
        and is_fewest(layout.board(), other.platforms(), par) {
      result is :moved(_)
        or (result is :no_other and is_same_placing(other.platforms(), layout.platforms()))
    }
  }

  all = endings(layout.board(), par)
  found = all.filter(ending => ending.par == par)
  prove every other: Layout {
    if differ_only_in_platforms(other, layout)
        and is_fewest(layout.board(), other.platforms(), par) {
      any ending in found { is_same_placing(ending.platforms, other.platforms()) }
    }
  } by {
    a_par_is_found(layout.board(), all, other.game().platforms, par)
  }

  prove are_sound(found, layout.board())
  if found.is_empty() { return :no_placing }
  present = found.find_where(ending => is_same_placing(ending.platforms, layout.platforms()))
  if present is not none and found.size == 1 { return :no_other }
  following = if present is some(at) and at + 1 < found.size { at + 1 } else { 0 }
  platforms = found[following].platforms
  prove if present is some(at) { not is_same_placing(platforms, found[at].platforms) }
  prove not is_same_placing(platforms, layout.platforms())
  :moved(with_platforms(layout, platforms))
}

spec fn differ_only_in_platforms(a: Layout, b: Layout) -> Bool {
  a.ring == b.ring and a.rocks == b.rocks and a.statues() == b.statues()
}

// Each platform is as wide as the statue that's in its place in the list.
spec fn match_in_width(platforms: [Platform], statues: [Statue]) -> Bool {
  platforms.size == statues.size
    and every i, statue in statues { platforms[i].width == statue.width }
}

fn with_platforms(layout: Layout, platforms: [Platform]) -> Layout {
  proved require match_in_width(platforms, layout.statues())
  claim differ_only_in_platforms(result, layout) and result.platforms() == platforms

  pairs = List.filled_by(platforms.size, i => Pair { ..layout.pairs[i], home: platforms[i].left })
  Layout.of(layout.ring, layout.rocks, pairs) catch _ { panic("statues stood there") }
}

// Twins can take each other's platforms, so the order doesn't count.
fn is_same_placing(a: [Platform], b: [Platform]) -> Bool {
  claim result == ((every base in a { b.has(base) }) and (every base in b { a.has(base) }))

  a.all(base => b.has(base)) and b.all(base => a.has(base))
}

data Ending { platforms: List<Platform>, par: Int }

// Each placing that can be filled within `max_pulls`, once. The search finds the nearest positions
// first, so the first visit that fills a placing gives its par.
fn endings(board: Board, max_pulls: Size) -> List<Ending> {
  claim are_sound(result, board) and are_complete(result, board, max_pulls)

  visits = search.explore(board, max_pulls)
  var found = List<Ending>()
  for at, visit in visits {
    // Any shorter way to a new placing would be an earlier visit, and so would have been noted.
    invariant are_sound(found, board)
    invariant every earlier in visits[..at] { is_noted(earlier, found) }

    if not visit.board.statues.all(statue => statue.facing == inland) { continue }
    platforms = platforms_under(visit.board)
    if found.any(it => is_same_placing(it.platforms, platforms)) { continue }

    proof widths_stay(board, visit.route)
    prove every route: List<Side> {
      if route.size < visit.route.size { not route_wins(board, route, platforms) }
    } by {
      if route.size < visit.route.size and route_wins(board, route, platforms) {
        a_win_was_noted(visits[..at], found, board.played(route), platforms)
      }
    }

    found.push(Ending { platforms, par: visit.route.size })
  }

  prove every platforms: List<Platform> {
    every route: List<Side> {
      if has_a_platform_each(board, platforms)
          and route.size <= max_pulls
          and route_wins(board, route, platforms) {
        any ending in found { is_same_placing(ending.platforms, platforms) }
      }
    }
  } by {
    a_win_was_noted(visits, found, board.played(route), platforms)
  }

  found
}
