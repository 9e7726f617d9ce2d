import ./search
import ./statue { Statue }
import ./tour

pub type Step = left | right | undo | redo | start_over

// A plain model, which keeps only lists of pulls, and plays them afresh whenever it's asked.
pub data Model {
  number: tour.Number,
  first: Game,
  pulls: List<Side> = [],
  earlier: List<List<Side>> = [],
  later: List<List<Side>> = [],
}

pub fn Model.new(number: tour.Number) -> Model { Model { number, first: tour.shore(number).game } }

// A player who comes back finds the pulls as if they had just been made.
pub fn Model.after(number: tour.Number, pulls: [Side]) -> Model {
  var model = Model(number)
  for side in pulls { model.pull(side) }
  model
}

pub fn Model.game(self) -> Game {
  var game = @first
  for side in @pulls { expect game.pull(side) }
  game
}

// Whether pulls can lead to at most 2,000 positions, counting this one, and none of them wins.
pub fn Model.is_at_a_dead_end(self) -> Bool {
  var waiting: List<Game> = [@game()], positions = Set<List<Statue>>()
  while waiting.pop() is some(game) {
    if positions.has(game.board.statues) { continue }
    positions.add(game.board.statues)
    if game.is_won() or positions.size > 2000 { return false }
    for side in Side.all {
      var next = game
      if next.pull(side) { waiting.push(next) }
    }
  }

  true
}

pub fn Model.step(edit self, step: Step) {
  match step {
    :left => @pull(:left)
    :right => @pull(:right)
    :undo => if @earlier.pop() is some(pulls) { @later.push(replace(edit @pulls, pulls)) }
    :redo => if @later.pop() is some(pulls) { @earlier.push(replace(edit @pulls, pulls)) }
    :start_over => if not @pulls.is_empty() { @go_on_to([]) }
  }
}

fn Model.pull(edit self, side: Side) {
  var game = @game()
  if game.pull(side) { @go_on_to(@pulls + [side]) }
}

fn Model.go_on_to(edit self, take pulls: List<Side>) {
  @earlier.push(replace(edit @pulls, pulls))
  @later.clear()
}

test "undo, redo and starting over agree with a plain model" (
  number: tour.Number,
  steps: List<Step>,
) {
  var model = Model(number), session = Session(model.first)
  for step in steps {
    match step {
      :left => session.pull(:left)
      :right => session.pull(:right)
      :undo => expect session.undo() == not model.earlier.is_empty()
      :redo => expect session.redo() == not model.later.is_empty()
      :start_over => session.start_over()
    }

    model.step(step)
    expect session.game == model.game()
    expect session.can_undo() == not model.earlier.is_empty()
    expect session.can_redo() == not model.later.is_empty()
  }
}

test "the hints still lead home after more than a thousand pulls" {
  var session = Session(tour.shore(1).game)

  // After the first pull, the statues walk round in circles.
  session.pull(:left)
  for _ in 0..1005 { session.pull(:right) }
  expect search.hint(session.game, 5) == :undo(1004)
  for _ in 0..1004 { expect session.undo() }
  expect search.hint(session.game, 5) == :pull(:left, 3)
}
