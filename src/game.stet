// A sitting at the organ: takes the player's commands, and gives back the lines to print.
import bytes { Bytes }
import random { Rng }
import ./adviser { Adviser }
import ./attempt {
  Attempt, Refusal, Work, are_emptied, are_placed, is_fill, is_helped, is_move, is_scored,
  pins_needed,
}
import ./board
import ./card { agree_forever }
import ./command { Command, Mistake }
import ./composer { Level }
import ./replies
import ./source { Source }
import ./tunes
import ./wheels { Drum }
import ./win { Standing }

pub type Game {
  source: Source,
  attempt: Attempt,
  adviser: Adviser = Adviser.new(),
  shelf: Map<Source, Attempt> = Map(),  // the work on other cards, kept for when the player returns
  rng: Rng,
  pub readonly is_over: Bool = false,
}
  // Work is never filed under another card's name.
  claim @attempt.puzzle == @source.puzzle()
  claim every source, attempt in @shelf { attempt.puzzle == source.puzzle() }
  claim not @shelf.has(@source)

// The player's work on a card, or none if they've never turned to it.
spec fn Game.work_on(self, source: Source) -> Attempt? {
  if source == @source { @attempt } else { @shelf.get(source) }
}

// The seed only picks the numbers of random cards.
pub fn Game.new(seed: u64 = 0) -> Game {
  source = Source.tune(0)
  Game { source, attempt: Attempt.new(source.puzzle()), rng: random.new(seed) }
}

// What's kept between sittings. A card is saved by its source, so a tune's place in the book and
// the card that a number gives must never change.
pub type Saved { source: Source, work: Work, shelf: Map<Source, Work> }

pub Saved is Bytes { is_saved = true }

// It has the card that the player is on, and the work on just the cards that they've turned to.
pub spec fn Saved.holds(self, game: Game) -> Bool {
  @source == game.source and @work == game.attempt.work() and every source: Source {
    if game.shelf.get(source) is some(attempt) {
      @shelf.get(source) == attempt.work()
    } else {
      not @shelf.has(source)
    }
  }
}

// It's the other game just after turning to its card, but for the numbers of fresh random cards.
pub spec fn Game.carries_on(self, other: Game) -> Bool {
  @source == other.source
    and @adviser == Adviser.new()
    and not @is_over
    and every source: Source { @work_on(source) == other.work_on(source) }
}

pub fn Game.saved(self) -> Saved {
  claim result.holds(self)

  var shelf = Map<Source, Work>()
  for source, attempt in @shelf { shelf[source] = attempt.work() }
  Saved { source: @source, work: @attempt.work(), shelf }
}

// Returns none if the saved game breaks a rule.
pub fn Game.resume(saved: Saved, seed: u64 = 0) -> Game? {
  claim if result is some(resumed) { saved.holds(resumed) }

  // A real game is never refused, and nothing of it is lost.
  claim every real: Game {
    if saved.holds(real) { result is some(resumed) and resumed.carries_on(real) }
  }

  if saved.shelf.has(saved.source) { return none }
  var shelf = Map<Source, Attempt>()
  for source, work in saved.shelf {
    invariant every done, resumed in shelf {
      resumed.puzzle == done.puzzle() and saved.shelf.get(done) == resumed.work()
    }

    shelf[source] = try Attempt.resume(source.puzzle(), work)
  }

  attempt = try Attempt.resume(saved.source.puzzle(), saved.work)
  Game { source: saved.source, attempt, shelf, rng: random.new(seed) }
}

pub fn Game.welcome(self) -> List<Text> { [replies.introduction, ""] + @opening() }

// Answers one line from the player.
pub fn Game.respond(edit self, line: Str) -> List<Text> {
  // A line that isn't understood, or is refused, changes nothing.
  claim Game.obey returned _ or identical(self, old self)

  @obey(command.parse(line)) catch e {
    match e {
      Mistake(mistake) => [mistake.message]
      Refusal(refusal) => [replies.explain(refusal, @attempt.puzzle.budget)]
    }
  }
}

fn Game.obey(edit self, order: Command) -> List<Text> {
  proved require command.is_well_formed(order)

  // A command that's refused changes nothing.
  claim if fails { identical(self, old self) }

  // Only a move can be refused, and only for these reasons.
  spec before = old @attempt
  claim succeeds == match order {
    :place(pins) => pins_needed(before.wheels, pins) <= before.puzzle.budget
      and pins.any(pin => not before.wheels.pins.has(pin))
    :pull(holes) => not holes.is_empty() and holes.all(hole => before.wheels.is_filled(hole))
    :fill(drum) => before.can_fill(drum)
    :undo => before.can_undo()
    :clear => not before.wheels.pins.is_empty()
    else => true
  }

  // A move does as it says. The answer counts as help, and so does a hint about something that's
  // wrong. No other command touches the work on this card.
  claim if succeeds {
    match order {
      :place(pins) => is_move(before, @attempt) and are_placed(pins, before.wheels, @attempt.wheels)
      :pull(holes) =>
        is_move(before, @attempt) and are_emptied(holes, before.wheels, @attempt.wheels)
      :fill(drum) =>
        is_fill(drum, before, @attempt) and agree_forever(before.puzzle.card, @attempt.wheels, drum)
      :undo => is_move(@attempt, before)
      :clear => is_move(before, @attempt) and @attempt.wheels.pins.is_empty()
      :answer => is_helped(:answer, before, @attempt)
      :hint(none) if not before.is_won() => is_helped(:hints, before, @attempt)
      :hint(some(drum)) if not agree_forever(before.puzzle.card, before.wheels, drum) =>
        is_helped(:hints, before, @attempt)
      else => @work_on(old @source) == before
    }
  }

  // A move that wins is scored, and no command makes a record worse.
  claim if order is :place(_) | :pull(_) | :fill(_) | :clear {
    if succeeds { is_scored(before, @attempt) }
  }

  claim if order is :undo { @attempt.record == before.record }
  claim if before.record is some(best) {
    @work_on(old @source)?.record is some(kept) and not best.beats(kept)
  }

  // No command touches the work on another.
  claim every source: Source {
    if source != old @source and (old self).work_on(source) is some(work) {
      @work_on(source) == work
    }
  }

  // The first hint after a change of cards is only a clue.
  claim if @source != old @source { @adviser.is_fresh() }

  match order {
    :place(pins) => {
      standing = @attempt.place(pins)
      if pins.last() is some(pin) { @adviser.listen_to(pin.hole.drum) }
      @position(standing)
    }
    :pull(holes) => {
      standing = @attempt.pull(holes)
      if holes.last() is some(hole) { @adviser.listen_to(hole.drum) }
      @position(standing)
    }
    :fill(drum) => {
      standing = @attempt.fill(drum)
      @adviser.listen_to(drum)
      @position(standing)
    }
    :clear => {
      standing = @attempt.clear()
      @position(standing)
    }
    :undo => {
      @attempt.undo()
      @position()
    }
    :show => @opening()
    :fold(drum, size) => board.fold(@attempt, drum, size)
    :hint(none) => @adviser.ask(edit @attempt)
    :hint(some(drum)) => @adviser.ask_about(edit @attempt, drum)
    :answer => {
      @attempt.note_help(:answer)
      replies.answer(@attempt.puzzle)
    }
    :list_tunes => @contents()
    :open_tune(index) => @turn_to(:tune(index))
    :compose(level, some(number)) => @turn_to(:composed(level, number))
    :compose(level, none) => @turn_to(@fresh_card(level))
    :list_attic => @attic()
    :next => @turn_to(@following())
    :help => [replies.help]
    :quit => {
      @is_over = true
      [replies.farewell]
    }
  }
}

// The number is short, so that it's easy to note down and play again.
fn Game.fresh_card(edit self, level: Level) -> Source { :composed(level, @rng.between(1, 99_999)) }

// After the book's last tune come random cards.
fn Game.following(edit self) -> Source {
  match @source {
    :tune(index) if index + 1 < tunes.book.size => :tune(index + 1)
    :tune(_) => @fresh_card(:hard)
    :composed(level, _) => @fresh_card(level)
  }
}

fn Game.turn_to(edit self, source: Source) -> List<Text> {
  claim @source == source and @adviser.is_fresh()
  claim if source == old @source and not @is_over { @carries_on(old self) }
  claim if (old self).work_on(source) is none {
    @attempt.wheels.pins.is_empty() and @attempt.help == :unaided and @attempt.record is none
  }

  claim every kept: Source {
    if (old self).work_on(kept) is some(work) { @work_on(kept) == work }
  }

  @shelf[@source] = @attempt
  @attempt = @shelf.swap_remove(source) else Attempt.new(source.puzzle())
  @source = source
  @adviser = Adviser.new()
  @opening()
}

fn Game.opening(self) -> List<Text> { replies.heading(@source, @attempt.puzzle) + @position() }

// The board, and under it a nudge or the news of a win. Only a move that has just won has a
// standing.
fn Game.position(self, standing: Standing? = none) -> List<Text> {
  lines = board.draw(@attempt, @adviser.drum)
  nudge = @adviser.nudge(@attempt) else return lines + replies.victory(@attempt, standing)
  lines + [nudge]
}

fn progress(attempt: Attempt) -> Text {
  win = attempt.record else return if attempt.wheels.pins.is_empty() { "" } else { "started" }
  used = win.wheels.pins.size
  match win.help {
    :unaided => "restored with {used} pins, unaided"
    :hints => "restored with {used} pins and hints"
    :answer => "restored with {used} pins and the answer"
  }
}

fn Game.contents(self) -> List<Text> {
  var lines = List<Text>()
  for index, tune in tunes.book {
    (marker, status) = if @source == :tune(index) {
      (">", progress(@attempt))
    } else {
      (" ", @shelf.get(:tune(index)).map(attempt => progress(attempt)) else "")
    }

    number = "{index + 1}".pad_start(2)
    length = "{tune.puzzle().card.length()}".pad_start(3)
    lines.push("{marker} {number}  {tune.title.pad_end(24)}{length} beats  {status}".trim_end())
  }

  lines
}

fn Game.attic(self) -> List<Text> {
  var cards = @shelf.map((source, attempt) => (source, progress(attempt)))
  cards.push((@source, progress(@attempt)))
  var rows = List<(Int, Int, Text)>()
  for (source, status) in cards {
    if source is :composed(level, number) and not status.is_empty() {
      marker = if source == @source { ">" } else { " " }
      rows.push((Int(level), number, "{marker} random {level.name} {number}: {status}"))
    }
  }

  if rows.is_empty() { return ["You have no work on random cards."] }
  rows.sorted().map(((_, _, line)) => line)
}
