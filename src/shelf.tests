import ./game { Game }
import ./player { play }
import ./tunes
import ./wheels { Wheels, strike }
import ./win { Win }

type Forgery =
  | over_budget
  | over_budget_by_undo
  | record_that_loses
  | record_over_budget
  | record_with_forgotten_help
  | win_without_record
  | better_win_by_undo

test "a saved game that breaks a rule is refused, on whichever card" {
  var game = Game.new()
  _ = play(edit game, ["s b 4 1", "s s 12 3 9", each("tune 1", "tune 2")])
  var saved = game.saved()
  expect Game.resume(saved) is not none

  two_pins = Wheels.of(tunes.book[0].pins)
  four_pins = Wheels.of(two_pins.pins + [strike(:bass, 12, 1), strike(:bass, 12, 5)])
  edit work = if saved.source == :tune(0) { saved.work } else { saved.shelf[:tune(0)] }
  match each(Forgery.all) {
    :over_budget => work.wheels = four_pins
    :over_budget_by_undo => work.past[1] = four_pins
    :record_that_loses => work.record = Win { wheels: work.past[1], help: :unaided }
    :record_over_budget => {
      work.help = :hints
      work.record = Win { wheels: four_pins, help: :unaided }
    }
    :record_with_forgotten_help => {
      work.wheels = Wheels.new()
      work.record = Win { wheels: two_pins, help: :hints }
    }
    :win_without_record => work.record = none
    :better_win_by_undo => work.past.push(two_pins)
  }

  expect Game.resume(saved) is none
}

test "a saved game can't have two lots of work on one card" {
  var saved = Game.new().saved()
  saved.shelf[saved.source] = saved.work
  expect Game.resume(saved) is none
}
