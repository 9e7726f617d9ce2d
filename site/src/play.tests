// Takes the same steps on the page and on a plain model, and compares them after each one.
import json
import test_tabs { BrowserTab, css }
import ./player { message, open, picture, score }
import ./rules/session { Model, Step }
import ./rules/tour

with test_tabs

data Mirror { tab: BrowserTab, model: Model, bests: Map<Int, Int> = Map() }

fn open_mirror(first: tour.Number) -> Mirror {
  tab = open("/?shore={first}")
  tab.set_reduced_motion(true)
  Mirror { tab, model: Model(first) }
}

table key_for(step: Step) -> Str {
  :left       => "left"
  :right      => "right"
  :undo       => "z"
  :redo       => "y"
  :start_over => "s"
}

fn Mirror.step(edit self, step: Step) {
  @tab.press(key_for(step))
  @model.step(step)
  if @model.game().is_won() {
    pulls = @model.pulls.size
    @bests[@model.number] = min(pulls, @bests.get(@model.number) else pulls)
  }

  @compare()
}

// L and R are the ropes, and Z, Y and S are the keys for undo, redo and starting over.
fn Mirror.steps(edit self, letters: Str) {
  for letter in letters.bytes {
    @step(match letter {
      'L' => :left
      'R' => :right
      'Z' => :undo
      'Y' => :redo
      'S' => :start_over
      else => panic("that letter isn't a step")
    })
  }
}

// Does whatever the page's words say, until the game is won.
fn Mirror.follow_hints(edit self) {
  for _ in 0..@model.pulls.size + tour.par(@model.number) {
    if @model.game().is_won() { return }
    @tab.press("h")
    advice = message(@tab)
    @steps(
      if advice.starts_with("Undo") {
        "Z"
      } else if advice.starts_with("Pull left") {
        "L"
      } else {
        "R"
      }
    )
  }

  expect @model.game().is_won()
}

fn Mirror.choose(edit self, next: tour.Number) {
  @tab.click("Shores")
  @tab.click(css(".tile strong", text: tour.shore(next).name))
  @model = Model(next)
  @compare()
}

fn Mirror.compare(self) {
  replayed = @model.game()
  expect picture(@tab) == words.picture(replayed)
  expect score(@tab)
    .starts_with("{@model.pulls.size.with_noun("pull", "pulls")}, par {tour.par(@model.number)} ")
  expect message(@tab).starts_with("Wedged!") == replayed.is_wedged()
  expect @tab.is_disabled("Undo") == @model.earlier.is_empty()
  expect @tab.is_disabled("Redo") == @model.later.is_empty()
  expect json.decode<Progress>(@tab.stored(:local, "progress") else "\{}").fewest_pulls == @bests
}

test "the saved best counts only the pulls that stand, through undo, redo and starting over" {
  set_time_limit(120s)
  var mirror = open_mirror(1)
  mirror.steps("RRSLRRRRRRRLLZRSZRZY")
  expect mirror.bests.get(1) == 11
  mirror.steps("SZZYYLRRZLZYRR")
  expect mirror.bests.get(1) == 5
}

test "the hints lead out of a wedged game, and nothing is carried over to another shore" {
  set_time_limit(120s)
  var mirror = open_mirror(3)
  mirror.steps("LLLRRSZ")
  expect mirror.model.game().is_wedged()
  mirror.follow_hints()
  mirror.steps("Z")
  mirror.choose(7)
  mirror.steps("YZLRSZ")
  mirror.follow_hints()
  expect mirror.bests.size == 2
}
