// What's kept of the shelf between sittings. save_file.stet puts it on the disk.
part of shelf

// A card is saved by its source, so a tune's place in the book and the card that a number gives
// must never change. `shelf` has the cards that the player isn't on.
pub type Saved { source: Source, work: Work, shelf: Map<Source, Work> }

pub Saved is Bytes { is_saved = true }

// It has the card that the player is on, and the work on just the cards that they've turned to.
pub spec fn Saved.holds(self, shelf: Shelf) -> Bool {
  @source == shelf.source and @work == shelf.attempt.work() and every source: Source {
    if shelf.others.get(source) is some(attempt) {
      @shelf.get(source) == attempt.work()
    } else {
      not @shelf.has(source)
    }
  }
}

pub fn Shelf.saved(self) -> Saved {
  claim result.holds(self)

  var others = Map<Source, Work>()
  for source, attempt in @others { others[source] = attempt.work() }
  Saved { source: @source, work: @attempt.work(), shelf: others }
}

// Returns none if the saved game breaks a rule.
pub fn Shelf.resume(saved: Saved) -> Shelf? {
  claim if result is some(resumed) { saved.holds(resumed) }

  // A real shelf is never refused, and nothing of it is lost.
  claim every real: Shelf {
    if saved.holds(real) { result is some(resumed) and resumed.is_like(real) }
  }

  if saved.shelf.has(saved.source) { return none }
  var others = Map<Source, Attempt>()
  for source, work in saved.shelf {
    invariant every done, resumed in others {
      resumed.puzzle == done.puzzle() and saved.shelf.get(done) == resumed.work()
    }

    others[source] = try Attempt.resume(source.puzzle(), work)
  }

  attempt = try Attempt.resume(saved.source.puzzle(), saved.work)
  Shelf { source: saved.source, attempt, others }
}
