// Finds places for a layout's platforms that give it the par that's asked for.
import ./game { is_fewest }
import ./grid { inland }
import ./layout { Layout, Pair }
import ./puzzle { Par }
import ./search { Visit }
import ./statue { Statue }

pub type Answer = moved(Layout) | no_other | no_placing

// The placing that comes after the present one, so that asking again goes through them all.
pub fn next(layout: Layout, par: Par) -> Answer {
  claim if result is :moved(moved) {
    differ_only_in_platforms(moved, layout)
      and is_fewest(layout.board(), moved.platforms(), par)
      and not is_same_placing(moved.platforms(), layout.platforms())
  }

  // It gives up only if there's no placing with this par, or none but the present one.
  claim every other: Layout {
    if differ_only_in_platforms(other, layout)
        and is_fewest(layout.board(), other.platforms(), par) {
      result is :moved(_)
        or (result is :no_other and is_same_placing(other.platforms(), layout.platforms()))
    }
  }

  found = endings(layout, par).filter(visit => visit.route.size == par)
  if found.is_empty() { return :no_placing }
  present = found.find_where(visit => is_same_placing(visit.board.statues, layout.platforms()))
  if present is not none and found.size == 1 { return :no_other }
  statues = found[if present is some(at) { (at + 1) % found.size } else { 0 }].board.statues
  pairs = List.filled_by(statues.size, i => Pair { ..layout.pairs[i], home: statues[i].left })
  :moved(Layout.of(layout.ring, layout.rocks, pairs) catch _ { panic("statues stood there") })
}

spec fn differ_only_in_platforms(a: Layout, b: Layout) -> Bool {
  a.ring == b.ring and a.rocks == b.rocks and a.statues() == b.statues()
}

// Twins can take each other's platforms, so the order doesn't count.
fn is_same_placing(a: [Statue], b: [Statue]) -> Bool {
  a.all(base => b.has(base)) and b.all(base => a.has(base))
}

// Each placing that can be filled within `max_pulls`, once, by the visit that fills it soonest.
fn endings(layout: Layout, max_pulls: Size) -> List<Visit> {
  var found = List<Visit>()
  for visit in search.explore(layout.board(), max_pulls) {
    statues = visit.board.statues
    if not statues.all(statue => statue.facing == inland) { continue }
    if not found.any(it => is_same_placing(it.board.statues, statues)) { found.push(visit) }
  }

  found
}
