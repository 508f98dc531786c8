// Short ways to write pins in tests. Notches count from 1 here, as the player counts them.
import ./wheels { Drum, Hole, Pin, WheelSize, Wheels }

pub fn strike(drum: Drum, size: WheelSize, notch: Int) -> Pin {
  Pin { action: :strike, hole: Hole { drum, size, notch: notch - 1 } }
}

pub fn muffle(drum: Drum, size: WheelSize, notch: Int) -> Pin {
  Pin { ..strike(drum, size, notch), action: :muffle }
}

// What a drum plays in its first beats, such as "x..x..".
pub fn rhythm(wheels: Wheels, drum: Drum, beats: Size) -> Text {
  List.filled_by(beats, beat => if wheels.sounds(drum, beat) { "x" } else { "." }).join("")
}
