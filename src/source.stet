// Where a puzzle comes from, which is also the name that work on it is kept under.
import ./command { TuneIndex }
import ./composer { Level }
import ./puzzle { Puzzle }
import ./tunes

pub type Source = tune(TuneIndex) | composed(Level, number: Int)

pub fn Source.puzzle(self) -> Puzzle {
  match self {
    :tune(index) => tunes.book[index].puzzle()
    :composed(level, number) => composer.compose(level, number)
  }
}
