import ./wheels { Drum, Wheels }

// What a drum plays in its first beats, such as "x..x..".
pub fn rhythm(wheels: Wheels, drum: Drum, beats: Size) -> Text {
  List.filled_by(beats, beat => if wheels.sounds(drum, beat) { "x" } else { "." }).join("")
}
