// A sitting at the organ: takes the player's commands, and gives back the lines to print.
import random { Rng }
import ./adviser { Adviser }
import ./attempt {
  Refusal, are_emptied, are_placed, changes_only_help, is_fill, is_move, is_scored, pins_needed,
}
import ./board
import ./card { agree_forever }
import ./command { Command, Mistake }
import ./composer { Level }
import ./lists
import ./replies
import ./shelf { Saved, Shelf }
import ./source { Source }
import ./tunes
import ./win { Standing }

pub type Game {
  pub readonly shelf: Shelf,
  adviser: Adviser = Adviser.new(),
  rng: Rng,
  pub readonly is_over: Bool = false,
}

// The seed only picks the numbers of random cards.
pub fn Game.new(seed: u64 = 0) -> Game { Game { shelf: Shelf.new(), rng: random.new(seed) } }

// It's the other game just after turning to its card, but for the numbers of fresh random cards.
pub spec fn Game.carries_on(self, other: Game) -> Bool {
  @shelf.is_like(other.shelf) and @adviser == Adviser.new() and not @is_over
}

pub fn Game.saved(self) -> Saved {
  claim result.holds(@shelf)

  @shelf.saved()
}

// Returns none if the saved game breaks a rule.
pub fn Game.resume(saved: Saved, seed: u64 = 0) -> Game? {
  claim if result is some(resumed) { saved.holds(resumed.shelf) }

  // A real game is never refused, and nothing of it is lost.
  claim every real: Game {
    if saved.holds(real.shelf) { result is some(resumed) and resumed.carries_on(real) }
  }

  Game { shelf: try Shelf.resume(saved), rng: random.new(seed) }
}

pub fn Game.welcome(self) -> List<Text> { [replies.introduction, ""] + @opening() }

// Answers one line from the player.
pub fn Game.respond(edit self, line: Str) -> List<Text> {
  // A line that isn't understood, or is refused, changes nothing.
  claim Game.obey returned _ or identical(self, old self)

  @obey(command.parse(line)) catch e {
    match e {
      Mistake(mistake) => [mistake.message]
      Refusal(refusal) => [replies.explain(refusal, @shelf.current().puzzle.budget)]
    }
  }
}

fn Game.obey(edit self, order: Command) -> List<Text> {
  proved require command.is_well_formed(order)

  // A command that's refused changes nothing.
  claim if fails { identical(self, old self) }

  // Only a move can be refused, and only for these reasons.
  spec before = (old @shelf).current()
  claim succeeds == match order {
    :place(pins) => pins_needed(before.wheels, pins) <= before.puzzle.budget
      and pins.any(pin => not before.wheels.pins.has(pin))
    :pull(holes) => not holes.is_empty() and holes.all(hole => before.wheels.is_filled(hole))
    :fill(drum) => before.can_fill(drum)
    :undo => before.can_undo()
    :clear => not before.wheels.pins.is_empty()
    else => true
  }

  // A move does as it says. The answer counts as help, and so does a hint about something that's
  // wrong. No other command touches the work on this card.
  claim if succeeds {
    after = @shelf.current()
    match order {
      :place(pins) => is_move(before, after) and are_placed(pins, before.wheels, after.wheels)
      :pull(holes) => is_move(before, after) and are_emptied(holes, before.wheels, after.wheels)
      :fill(drum) =>
        is_fill(drum, before, after) and agree_forever(before.puzzle.card, after.wheels, drum)
      :undo => is_move(after, before)
      :clear => is_move(before, after) and after.wheels.pins.is_empty()
      :answer => changes_only_help(:answer, before, after)
      :hint(none) if not before.is_won() => changes_only_help(:hints, before, after)
      :hint(some(drum)) if not agree_forever(before.puzzle.card, before.wheels, drum) =>
        changes_only_help(:hints, before, after)
      else => @shelf.work_on(old @shelf.source) == before
    }
  }

  // A move that wins is scored, and no command makes a record worse.
  claim if order is :place(_) | :pull(_) | :fill(_) | :clear {
    if succeeds { is_scored(before, @shelf.current()) }
  }

  claim if order is :undo { @shelf.current().record == before.record }
  claim if before.record is some(best) {
    @shelf.work_on(old @shelf.source)?.record is some(kept) and not best.beats(kept)
  }

  // No command touches the work on another.
  claim every source: Source {
    if source != old @shelf.source and (old @shelf).work_on(source) is some(work) {
      @shelf.work_on(source) == work
    }
  }

  // The first hint after a change of cards is only a clue.
  claim if @shelf.source != old @shelf.source { @adviser.is_fresh() }

  edit attempt = @shelf.current()
  match order {
    :place(pins) => {
      standing = attempt.place(pins)
      if pins.last() is some(pin) { @adviser.listen_to(pin.hole.drum) }
      @position(standing)
    }
    :pull(holes) => {
      standing = attempt.pull(holes)
      if holes.last() is some(hole) { @adviser.listen_to(hole.drum) }
      @position(standing)
    }
    :fill(drum) => {
      standing = attempt.fill(drum)
      @adviser.listen_to(drum)
      @position(standing)
    }
    :clear => {
      standing = attempt.clear()
      @position(standing)
    }
    :undo => {
      attempt.undo()
      @position()
    }
    :show => @opening()
    :fold(drum, size) => board.fold(attempt, drum, size)
    :hint(none) => @adviser.ask(edit attempt)
    :hint(some(drum)) => @adviser.ask_about(edit attempt, drum)
    :answer => {
      attempt.note_help(:answer)
      replies.answer(attempt.puzzle)
    }
    :list_tunes => lists.contents(@shelf)
    :open_tune(index) => @turn_to(:tune(index))
    :compose(level, some(number)) => @turn_to(:composed(level, number))
    :compose(level, none) => @turn_to(@fresh_card(level))
    :list_attic => lists.attic(@shelf)
    :next => @turn_to(@following())
    :help => [replies.help]
    :quit => {
      @is_over = true
      [replies.farewell]
    }
  }
}

// The number is short, so that it's easy to note down and play again.
fn Game.fresh_card(edit self, level: Level) -> Source { :composed(level, @rng.between(1, 99_999)) }

// After the book's last tune come random cards.
fn Game.following(edit self) -> Source {
  match @shelf.source {
    :tune(index) if index + 1 < tunes.book.size => :tune(index + 1)
    :tune(_) => @fresh_card(:hard)
    :composed(level, _) => @fresh_card(level)
  }
}

fn Game.turn_to(edit self, source: Source) -> List<Text> {
  claim @shelf.has_turned_to(source, old @shelf) and @adviser.is_fresh()
  claim if source == old @shelf.source and not @is_over { @carries_on(old self) }

  @shelf.turn_to(source)
  @adviser = Adviser.new()
  @opening()
}

fn Game.opening(self) -> List<Text> {
  replies.heading(@shelf.source, @shelf.current().puzzle) + @position()
}

// The board, and under it a nudge or the news of a win. Only a move that has just won has a
// standing.
fn Game.position(self, standing: Standing? = none) -> List<Text> {
  attempt = @shelf.current()
  lines = board.draw(attempt, @adviser.drum)
  nudge = @adviser.nudge(attempt) else return lines + replies.victory(attempt, standing)
  lines + [nudge]
}
