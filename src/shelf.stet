// The player's work on every card that they've turned to, and which of those they're on.
part saved_game

import bytes { Bytes }
import ./attempt { Attempt, Work }
import ./source { Source }

pub type Shelf {
  pub readonly source: Source,  // the card that the player is on
  attempt: Attempt,
  others: Map<Source, Attempt> = Map(),
}
  // Work is never filed under another card's name.
  claim @attempt.puzzle == @source.puzzle()
  claim every source, attempt in @others { attempt.puzzle == source.puzzle() }
  claim not @others.has(@source)

// The player's work on a card, or none if they've never turned to it.
pub spec fn Shelf.work_on(self, source: Source) -> Attempt? {
  if source == @source { @attempt } else { @others.get(source) }
}

// It's on the same card, and has the same work on every card.
pub spec fn Shelf.is_like(self, other: Shelf) -> Bool {
  @source == other.source and every source: Source { @work_on(source) == other.work_on(source) }
}

// The player is now on this card. No work was lost, and a card that's new to them starts afresh.
pub spec fn Shelf.has_turned_to(self, source: Source, before: Shelf) -> Bool {
  is_afresh =
    @attempt.wheels.pins.is_empty() and @attempt.help == :unaided and @attempt.record is none
  @source == source and (before.work_on(source) is not none or is_afresh) and every kept: Source {
    if before.work_on(kept) is some(work) { @work_on(kept) == work }
  }
}

pub fn Shelf.new() -> Shelf {
  source = Source.tune(0)
  Shelf { source, attempt: Attempt.new(source.puzzle()) }
}

// The work on the card that the player is on.
pub fn Shelf.current(self) -> edit Attempt { @attempt }

// Visits every card that the player has turned to, in no particular order.
pub fn Shelf.for_each_card(self, visit: fn(Source, Attempt)) {
  for source, attempt in @others { visit(source, attempt) }
  visit(@source, @attempt)
}

pub fn Shelf.find(self, source: Source) -> read Attempt? {
  claim result == @work_on(source)

  if source == @source { @attempt } else { @others.get(source) }
}

pub fn Shelf.turn_to(edit self, source: Source) {
  claim @has_turned_to(source, old self)
  claim if source == old @source { @is_like(old self) }

  @others[@source] = @attempt
  @attempt = @others.swap_remove(source) else Attempt.new(source.puzzle())
  @source = source
}
