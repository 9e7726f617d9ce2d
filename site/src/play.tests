// Takes the same steps on the page and on a plain model, and compares them after each one.
import json
import random
import test_tabs { BrowserTab, css, wait }
import ./player { Device, link_to_position, message, open, picture, press, score }
import ./rules/progress { Progress }
import ./rules/routes
import ./rules/session { Model, Step }
import ./rules/tour
import ./words

with test_tabs

// `bests` and `games` are what the browser should be keeping for each shore.
data Mirror {
  tab: BrowserTab,
  model: Model,
  is_shared: Bool = false,
  bests: Map<Int, Int> = Map(),
  games: Map<Int, List<Side>> = Map(),
}

fn open_mirror(first: tour.Number) -> Mirror {
  tab = open("/?shore={first}", device: Device { wants_stillness: true })
  Mirror { tab, model: Model(first) }
}

// What the model takes each of the page's keys to mean.
fn step_for(letter: Char) -> Step {
  match letter {
    'L' => :left
    'R' => :right
    'z' => :undo
    'y' => :redo
    's' => :start_over
    else => panic("that letter isn't a step")
  }
}

fn Mirror.step(edit self, letter: Char) {
  press(@tab, "{letter}")
  before = @model.pulls
  @model.step(step_for(letter))
  if @model.pulls != before {
    @is_shared = false
    @keep_game()
    if @model.game().is_won() {
      pulls = @model.pulls.size
      @bests[@model.number] = min(pulls, @bests.get(@model.number) else pulls)
    }
  }

  @compare()
}

fn Mirror.kept_pulls(self) -> List<Side> { @games.get(@model.number) else [] }

fn Mirror.keep_game(edit self) {
  @games[@model.number] = if @model.game().is_won() { [] } else { @model.pulls }
}

fn Mirror.steps(edit self, letters: Str) {
  for letter in letters.chars { @step(letter) }
}

// Does whatever the page's words say, until the game is won.
fn Mirror.follow_hints(edit self) {
  for _ in 0..@model.pulls.size + tour.par(@model.number) {
    if @model.game().is_won() { return }
    @tab.press("h")
    advice = message(@tab)
    @steps(
      if advice.starts_with("Undo") {
        "z"
      } else if advice.starts_with("Pull left") {
        "L"
      } else {
        "R"
      }
    )
  }

  expect @model.game().is_won()
}

fn Mirror.choose(edit self, next: tour.Number) {
  player.choose(@tab, next)
  is_showing = next == @model.number and @kept_pulls() == @model.pulls
  if is_showing { @compare() } else { @arrive_at(next) }
}

fn Mirror.visit(edit self, next: tour.Number) {
  @tab.visit("/?shore={next}")
  @arrive_at(next)
}

fn Mirror.open_position(edit self, next: tour.Number, letters: Str) {
  @tab.visit(link_to_position(next, letters))
  (@model, @is_shared) = (Model.after(next, routes.pulls(letters)), true)
  if @kept_pulls().is_empty() { @keep_game() }
  @compare()
}

fn Mirror.reload(edit self) {
  @tab.reload()
  @arrive_at(@model.number)
}

fn Mirror.arrive_at(edit self, next: tour.Number) {
  (@model, @is_shared) = (Model.after(next, @games.get(next) else []), false)
  @compare()
}

// Goes over to another tab of the same browser, and leaves this one in its place.
fn Mirror.swap_tabs(edit self, edit other: Mirror) {
  other.tab = replace(edit @tab, other.tab)
  other.model = replace(edit @model, other.model)
  other.is_shared = replace(edit @is_shared, other.is_shared)
  @compare()
}

fn Mirror.compare(self) {
  replayed = @model.game()
  expect picture(@tab) == words.picture(replayed)
  expect score(@tab)
    .starts_with("{@model.pulls.size.with_noun("pull", "pulls")}, par {tour.par(@model.number)} ")
  expect @tab.is_disabled("Undo") == @model.earlier.is_empty()
  expect @tab.is_disabled("Redo") == @model.later.is_empty()
  expect json.decode<Progress>(@tab.stored(:local, "progress") else "\{}").fewest_pulls == @bests
  expect @tab.address().starts_with("/?p=") == @is_shared
  @compare_warning()

  // A dead end may take a moment to notice, but a game that can be won is never called wedged.
  is_lost = replayed.is_wedged() or @model.is_at_a_dead_end()
  expect if message(@tab).starts_with("Wedged!") { is_lost } else { not replayed.is_wedged() }
  wait(50ms)
  expect message(@tab).starts_with("Wedged!") == is_lost
}

fn Mirror.compare_warning(self) {
  would_replace = @is_shared and not @kept_pulls().is_empty() and @kept_pulls() != @model.pulls
  expect @tab.has_text(css(".deck"), "Playing on replaces your own game") == would_replace
}

test "the saved best counts only the pulls that stand, through undo, redo and starting over" {
  set_time_limit(120s)
  var mirror = open_mirror(1)
  mirror.steps("RRsLRRRRRRRLLzRszRzy")
  expect mirror.bests.get(1) == 11
  mirror.steps("szzyyLRRzLzyRR")
  expect mirror.bests.get(1) == 5
}

test "the hints lead out of a wedged game, and nothing is carried over to another shore" {
  set_time_limit(120s)
  var mirror = open_mirror(3)
  mirror.steps("LLLRRsz")
  expect mirror.model.game().is_wedged()
  mirror.follow_hints()
  mirror.steps("z")
  mirror.choose(7)
  mirror.steps("yzLRsz")
  mirror.follow_hints()
  expect mirror.bests.size == 2
}

test "however two tabs play, leave and come back, each shore has the game that it last had" {
  set_time_limit(300s)
  var rng = random.new(each(1..=3))
  var mirror = open_mirror(1), other = open_mirror(4)
  shores: [tour.Number] = [1, 3, 4]
  for _ in 0..20 {
    for _ in 0..rng.below(5) {
      mirror.steps(["L", "R", "LR", "RL", "z", "y", "s"][rng.below(7)])
    }

    match rng.below(6) {
      0 => mirror.reload()
      1 => mirror.visit(shores[rng.below(3)])
      2 | 3 => mirror.choose(shores[rng.below(3)])
      4 => mirror.swap_tabs(edit other)
      else => mirror.follow_hints()
    }
  }
}

// Both tabs stay on one shore, so that each keeps meeting the other's game. The last link is a win.
test "however two tabs play and open links, a shared position warns just while it would replace a game" {
  set_time_limit(300s)
  var rng = random.new(each(1..=3))
  var mirror = open_mirror(1), other = open_mirror(1)
  for _ in 0..10 {
    mirror.open_position(1, ["L", "LR", "LRL", "LRLRR"][rng.below(4)])
    for _ in 0..1 + rng.below(3) {
      mirror.swap_tabs(edit other)
      mirror.steps(["", "L", "R", "LR", "z", "y", "s"][rng.below(7)])
      if rng.below(2) == 0 and not mirror.model.is_at_a_dead_end() {
        mirror.tab.press("h")
        mirror.compare()
      }
    }
  }
}

test "whatever a tab is showing, choosing its shore gives the game that's kept" {
  set_time_limit(300s)
  var mirror = open_mirror(1), other = open_mirror(1)
  var rng = random.new(each(1..=3))
  for _ in 0..8 {
    if rng.below(2) == 0 { mirror.swap_tabs(edit other) }
    match rng.below(5) {
      0 => mirror.open_position(1, ["L", "LRL", "LRLRR"][rng.below(3)])
      1 => mirror.follow_hints()
      else => mirror.steps(["L", "LR", "RLz", "z", "s"][rng.below(5)])
    }

    if rng.below(2) == 0 { mirror.swap_tabs(edit other) }
    mirror.choose(1)
  }
}

test "on one shore the last change is kept, and a step that changes nothing isn't one" {
  set_time_limit(120s)
  var mirror = open_mirror(4), other = open_mirror(4)
  mirror.steps("RR")
  mirror.swap_tabs(edit other)

  // At the start of this shore, a left pull moves nobody.
  mirror.steps("Lzys")
  mirror.reload()
  mirror.steps("R")
  mirror.swap_tabs(edit other)
  mirror.steps("z")
  mirror.swap_tabs(edit other)
  mirror.choose(1)
  mirror.choose(4)
  expect mirror.model.pulls == [:right]
}

test "a shore that's left won opens at its start, however the win came to stand" {
  set_time_limit(120s)
  var mirror = open_mirror(1)
  for ending in ["", "zy", "sz"] {
    mirror.steps("LRLRR{ending}")
    mirror.reload()
    expect mirror.model.pulls == [] and mirror.bests.get(1) == 5
  }
}

// Pulls at random, starting over now and then, until the statues can move but never win.
fn stumble_into_dead_end(number: tour.Number) -> List<Side> {
  var rng = random.new(number), model = Model(number)
  while model.game().is_wedged() or not model.is_at_a_dead_end() {
    model.step(if rng.below(8) == 0 { :start_over } else { [Step.left, :right][rng.below(2)] })
  }

  model.pulls
}

test "the page says that a game is wedged just while it's lost, on the way in, around and out" {
  set_time_limit(120s)
  chosen: tour.Number = each(2, 3, 6, 8, 12)
  var mirror = open_mirror(chosen)
  for side in stumble_into_dead_end(chosen) {
    mirror.steps(if side == :left { "L" } else { "R" })
  }

  mirror.steps("zyLRsz")
  mirror.choose(1)
  mirror.choose(chosen)
  mirror.steps("zzz")
}
