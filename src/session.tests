// Plays generated sessions on the game and on a plain model of it, and compares their replies.
import bytes
import ./adviser { Adviser }
import ./board
import ./game { Game }
import ./helpers { model_cycle, model_drum_slip, model_followed, model_slip }
import ./hint { Hint }
import ./player { line_for, play, won }
import ./replies
import ./shelf { Saved }
import ./wheels { Action, Drum, Hole, Pin }

// With few cards, wheels and notches, generated steps often meet the same ones.
type Small = Int where 0 <= it <= 2
type Notches = List<Small> where 1 <= it.size <= 3

type Step =
  | place(Action, Drum, wheel: Small, Notches)
  | pull(Drum, wheel: Small, Notches)
  | place_next_of_solution
  | place_solution
  | place_stray
  | pull_stray
  | pull_oldest
  | undo
  | clear
  | tune(Small)
  | random(Small)
  | hint(Drum?)
  | hint_twice
  | answer
  | fill(Drum)
  | list
  | fold
  | nonsense
  | restart

// A plain model of a sitting. For each card it keeps every position that an undo could reach, and
// the last of them is what's on the wheels.
type Model {
  game: Game = Game.new(),
  card: Text = "tune 1",
  positions: Map<Text, List<List<Pin>>> = Map.of_pairs([("tune 1", [[]])]),
  drum: Drum = :bass,
  last_hint: Hint? = none,
  helped: Map<Text, Aid> = Map(),
  wins: List<(Text, Score)> = [],  // all of them, even those made by an undo
}

// The model's own scale of help, from the least to the most.
table Aid | words: Str {
  unaided | ", unaided"
  hints   | " and hints"
  answer  | " and the answer"
}

data Score { aid: Aid, pins: Int }

fn Model.aid(self) -> Aid { @helped.get(@card) else :unaided }

fn Model.note_aid(edit self, aid: Aid) {
  if Int(aid) > Int(@aid()) { @helped[@card] = aid }
}

fn Model.best(self, card: Str) -> Score? {
  scores = @wins.filter(win => win.0 == card).map(win => win.1)
  scores.min_by(score => (Int(score.aid), score.pins))
}

fn Model.score_move(edit self, reply: Str, is_undo: Bool = false) {
  best = @best(@card)
  is_won = model_slip(@solution(), @placed()) is none
  if is_won {
    @wins.push((@card, Score { aid: @aid(), pins: @placed().size }))
  }

  if is_won
      and not is_undo
      and best is some(Score { aid, pins })
      and @placed().size < pins
      and Int(@aid()) > Int(aid) {
    expect reply.ends_with(
      "\nYour best stays at {pins} pins, which took less help.\nType next for another tune."
    )
  } else {
    expect not reply.contains("Your best")
  }

  if best is some(Score { pins, .. }) and @best(@card) != best {
    expect reply.ends_with("\nThat beats your best of {pins} pins.\nType next for another tune.")
  } else {
    expect not reply.contains("That beats")
  }
}

fn Model.status(self, card: Str) -> Text {
  if @best(card) is some(best) { return "restored with {best.pins} pins{best.aid.words}" }
  if @positions.get(card) is some([.., [_, ..]]) { "started" } else { "" }
}

fn Model.expect_lists(edit self) {
  tunes_reply = play(edit @game, ["tunes"])
  for at, line in tunes_reply.lines() {
    expect line.ends_with("beats  {@status("tune {at + 1}")}".trim_end())
  }

  rows = ["random easy 0", "random easy 1", "random easy 2"]
    .filter(card => @status(card) != "")
    .map(card => (if card == @card { "> " } else { "  " }) + "{card}: {@status(card)}")
  expect play(edit @game, ["attic"])
    == if rows.is_empty() { "You have no work on random cards." } else { rows.join("\n") }
}

fn Model.placed(self) -> List<Pin> { @positions[@card].last() else panic("there's always one") }

fn Model.solution(self) -> List<Pin> { @game.shelf.current().puzzle.known.pins }

fn Model.is_wrong(self, drum: Drum) -> Bool {
  model_drum_slip(@solution(), @placed(), drum) is not none
}

// The reply ends with the board, and then either a true win or a nudge about the right drum.
fn Model.expect_board(self, reply: Str) {
  drawn = board.draw(@game.shelf.current(), @drum).join("\n")
  below = reply.cut_text(drawn + "\n").1 else panic("no board")
  if model_followed(@solution(), @placed(), @drum) is some(followed) {
    expect below.lines().size == 1 and below.ends_with("Type hint for more.")
    expect below.contains(followed.name) or below.contains("out of pins")
  } else {
    cycle = model_cycle(@solution() + @placed())
    expect below.starts_with("*** {won} All {cycle} beats match,") and not below.contains("hint")
  }
}

fn Model.move(edit self, line: Str, next: [Pin], drum: Drum) {
  reply = play(edit @game, [line])
  if Set.of(next) == Set.of(@placed()) {
    expect reply == "The wheels are already that way."
  } else {
    @positions[@card].push(next)
    @drum = drum
    @expect_board(reply)
    @score_move(reply)
  }
}

fn Model.place(edit self, action: Action, holes: [Hole]) {
  var next = @placed()
  for hole in holes {
    next.retain(pin => pin.hole != hole)
    next.push(Pin { action, hole })
  }

  line = line_for(action.name, holes)
  budget = @game.shelf.current().puzzle.budget
  if next.size <= budget { return @move(line, next, holes[0].drum) }

  advice = if Set.of(holes).size > budget {
    "Name fewer notches."
  } else if next.size == budget + 1 {
    "Pull 1 other pin first."
  } else {
    "Pull {next.size - budget} other pins first."
  }

  expect play(edit @game, [line])
    == "That makes {next.size} pins, and you have only {budget}. {advice}"
}

fn Model.pull(edit self, holes: [Hole]) {
  line = line_for("pull", holes)
  if holes.first_where(hole => @placed().all(pin => pin.hole != hole)) is some(empty) {
    expect play(edit @game, [line])
      == "There's no {empty.drum.name} pin at notch {empty.notch + 1} of wheel {empty.size}."
  } else {
    @move(line, @placed().filter(pin => not holes.has(pin.hole)), holes[0].drum)
  }
}

fn Model.fill(edit self, drum: Drum) {
  var next = @placed()
  next.retain(pin => pin.hole.drum != drum)
  for pin in @solution() {
    if pin.hole.drum == drum { next.push(pin) }
  }

  line = "fill {drum.name}"
  budget = @game.shelf.current().puzzle.budget
  if not @is_wrong(drum) {
    expect play(edit @game, [line]) == "The {drum.name} already matches the card."
  } else if next.size > budget {
    pins = if next.size == budget + 1 { "1 pin" } else { "{next.size - budget} pins" }
    expect play(edit @game, [line])
      == "That makes {next.size} pins, and you have only {budget}. "
        + "Pull {pins} from the other drums first."
  } else {
    if @solution().any(pin => pin.hole.drum == drum) { @note_aid(:answer) }
    @move(line, next, drum)
    expect not @is_wrong(drum)
  }
}

fn Model.undo(edit self) {
  reply = play(edit @game, ["undo"])
  if @positions[@card].size == 1 {
    expect reply == "There's nothing to undo."
  } else {
    _ = @positions[@card].pop()
    @expect_board(reply)
    @score_move(reply, is_undo: true)
  }
}

fn Model.turn_to(edit self, line: Str) {
  reply = play(edit @game, [line])
  @card = line
  _ = @positions.get_or_insert(line, [[]])
  @drum = :bass
  @last_hint = none
  expect reply.lower_ascii().contains(line)
  @expect_board(reply)
}

fn Model.restart(edit self) {
  saved = bytes.try_decode<Saved>(bytes.encode(@game.saved())) else panic("it can't be read")
  resumed = Game.resume(saved) else panic("it's refused")
  expect resumed.welcome().join("\n") == replies.introduction + "\n\n" + play(edit @game, [@card])
  @game = resumed
  @drum = :bass
  @last_hint = none
}

// A move is given just when its clue was the last one given on this card.
fn Model.hint(edit self, about: Drum?) {
  reply = play(edit @game, ["hint " + (about.map(drum => drum.name) else "")])
  if about is some(drum) {
    expect (reply == "The {drum.name} already matches the card.") == not @is_wrong(drum)
    if not @is_wrong(drum) { return }
    @drum = drum
  }

  is_won = model_slip(@solution(), @placed()) is none
  expect reply.starts_with("You need no hint") == is_won
  if is_won { return }

  // A new adviser gives the clue and then the move, in words that adviser.tests checks.
  var adviser = Adviser.new(), attempt = copy @game.shelf.current()
  adviser.listen_to(@drum)
  clue = adviser.ask(edit attempt).join("\n")
  move = adviser.ask(edit attempt).join("\n")
  found = hint.starting_with(@game.shelf.current(), @drum)
  expect reply == if @last_hint == found { move } else { clue }
  @last_hint = found
  @note_aid(:hints)
}

fn holes_at(drum: Drum, wheel: Small, notches: Notches) -> List<Hole> {
  notches.map(notch => Hole { drum, size: 3 + wheel, notch })
}

fn Model.take_step(edit self, step: Step) {
  match step {
    :place(action, drum, wheel, notches) => @place(action, holes_at(drum, wheel, notches))
    :pull(drum, wheel, notches) => @pull(holes_at(drum, wheel, notches))
    :place_next_of_solution => if @solution().first_where(pin => not @placed().has(pin))
        is some(pin) {
      @place(pin.action, [pin.hole])
    }
    :place_solution => for pin in @solution() { @place(pin.action, [pin.hole]) }
    :place_stray => @place(:muffle, holes_at(:cymbal, 0, [0]))
    :pull_stray => if @placed().first_where(pin => not @solution().has(pin)) is some(pin) {
      @pull([pin.hole])
    }
    :pull_oldest => if @placed().first() is some(pin) { @pull([pin.hole]) }
    :undo => @undo()
    :clear => @move("clear", [], @drum)
    :tune(index) => @turn_to("tune {index + 1}")
    :random(number) => @turn_to("random easy {number}")
    :hint(about) => @hint(about)
    :hint_twice => for _ in 0..2 { @hint(none) }
    :answer => {
      _ = play(edit @game, ["answer"])
      @note_aid(:answer)
    }
    :fill(drum) => @fill(drum)
    :list => @expect_lists()
    :fold => _ = play(edit @game, ["fold snare 5"])
    :restart => @restart()
    :nonsense => expect play(edit @game, ["strike bass 4 1 5"]) == "Wheel 4 has notches 1 to 4."
  }

  expect Set.of(@game.shelf.current().wheels.pins) == Set.of(@placed())
  @expect_board(play(edit @game, ["show"]))
}

test "a session agrees with a plain model" (steps: List<Step>) {
  var model = Model {}
  for step in steps { model.take_step(step) }
  model.expect_lists()
}

test "a long session agrees with a plain model" (steps: [Step; 60]) {
  var model = Model {}
  for step in steps { model.take_step(step) }
  model.expect_lists()
}

// Few generated sessions win a card twice, so these start from a win that can be shortened.
test "a session that trims a win agrees with a plain model" (rounds: [[Step; 2]; 3]) {
  var model = Model {}
  model.take_step(:random(0))
  model.place(:muffle, holes_at(:cymbal, 0, [0, 1]))
  model.take_step(:place_solution)
  for [before, after] in rounds {
    for step in [before, :pull_stray, after] { model.take_step(step) }
  }

  model.expect_lists()
}
