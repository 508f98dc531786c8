// The machine: wheels, their pins, and what they play. Beats and notches count from 0 in the code,
// and from 1 in all that the player reads and types.
import bytes { Bytes }

pub const smallest_wheel = 2
pub const largest_wheel = 12
pub const longest_cycle = 27_720  // Every wheel's size divides this.

pub type Drum = bass | snare | cymbal
pub type Action = strike | muffle
pub type WheelSize = Int where smallest_wheel <= it <= largest_wheel

// There's one wheel of each size, and each of its notches has a hole for each drum.
pub data Hole { drum: Drum, size: WheelSize, notch: Int } where 0 <= notch < size

pub data Pin { action: Action, hole: Hole }

// Short ways to write a pin, with its notch counted from 1 as the player counts it.
pub fn strike(drum: Drum, size: WheelSize, notch: Int) -> Pin {
  Pin { action: :strike, hole: Hole { drum, size, notch: notch - 1 } }
}

pub fn muffle(drum: Drum, size: WheelSize, notch: Int) -> Pin {
  Pin { ..strike(drum, size, notch), action: :muffle }
}

// Whether this pin comes round to the drum on this beat.
pub fn Pin.meets(self, drum: Drum, beat: Size) -> Bool {
  @hole.drum == drum and beat % @hole.size == @hole.notch
}

// Most claims are worded with `meets`, so this holds it to what the player is told: a pin acts on
// its own drum, first on the beat of its notch, and then once in every turn of its wheel.
pub proof fn comes_round_once_a_turn(pin: Pin, drum: Drum, beat: Size) {
  claim pin.meets(drum, beat)
    == if beat < pin.hole.size {
      drum == pin.hole.drum and beat == pin.hole.notch
    } else {
      pin.meets(drum, beat - pin.hole.size)
    }
}

pub type Wheels { pub readonly pins: List<Pin> }
  // A hole holds one pin.
  // allow(slow-guard): there are only 231 holes, so a longer list in a file soon fails.
  claim every i in 0..@pins.size {
    every j in 0..i { @pins[i].hole != @pins[j].hole }
  }

pub Wheels is Bytes

pub fn Wheels.new() -> Wheels {
  claim result.pins.is_empty()

  Wheels { pins: [] }
}

// Where two pins want the same hole, the later one gets it.
pub fn Wheels.of(pins: [Pin]) -> Wheels {
  var wheels = Wheels.new()
  for pin in pins { wheels.put(pin) }
  wheels
}

pub fn Wheels.is_filled(self, hole: Hole) -> Bool { @pins.any(pin => pin.hole == hole) }

// How many pins the other drums have.
pub spec fn Wheels.pins_besides(self, drum: Drum) -> Int {
  @pins.count(pin => pin.hole.drum != drum)
}

// Puts a pin in its hole, in place of any that's there.
pub fn Wheels.put(edit self, pin: Pin) {
  claim @pins.has(pin)
  claim every other: Pin {
    if other.hole != pin.hole { @pins.has(other) == (old @pins).has(other) }
  }

  claim @pins.size == (old @pins).size + Int(not (old self).is_filled(pin.hole))
  claim (self == old self) == (old @pins).has(pin)

  if @pins.find_where(other => other.hole == pin.hole) is some(at) {
    @pins[at] = pin
  } else {
    @pins.push(pin)
  }
}

// Takes the pin out of a hole, or returns false if it was empty.
pub fn Wheels.pull(edit self, hole: Hole) -> Bool {
  claim result == (old self).is_filled(hole)
  claim @pins.size == (old @pins).size - Int(result)
  claim every pin: Pin {
    @pins.has(pin) == ((old @pins).has(pin) and pin.hole != hole)
  }

  claim every drum: Drum {
    @pins_besides(drum) == (old self).pins_besides(drum) - Int(result and hole.drum != drum)
  }

  at = @pins.find_where(pin => pin.hole == hole) else return false
  _ = @pins.remove(at)
  true
}

// These wheels as they would be with this hole empty.
pub fn Wheels.without(self, hole: Hole) -> Wheels {
  claim every pin: Pin {
    result.pins.has(pin) == (@pins.has(pin) and pin.hole != hole)
  }

  var rest = self
  _ = rest.pull(hole)
  rest
}

// These wheels as they would be with the donor's pins for this drum, in place of their own.
pub fn Wheels.with_drum_from(self, donor: Wheels, drum: Drum) -> Wheels {
  claim every pin: Pin {
    result.pins.has(pin) == if pin.hole.drum == drum { donor.pins.has(pin) } else { @pins.has(pin) }
  }

  claim every beat: Size { result.sounds(drum, beat) == donor.sounds(drum, beat) }
  claim result.pins.size == @pins_besides(drum) + donor.pins.count(pin => pin.hole.drum == drum)

  kept = @pins.filter(pin => pin.hole.drum != drum)
  given = donor.pins.filter(pin => pin.hole.drum == drum)
  Wheels { pins: kept + given }
}

// Returns a pin that does this to the drum on this beat.
pub fn Wheels.acting(self, action: Action, drum: Drum, beat: Size) -> Pin? {
  @pins.first_where(pin => pin.action == action and pin.meets(drum, beat))
}

pub fn Wheels.sounds(self, drum: Drum, beat: Size) -> Bool {
  // A muffle always overrides a strike.
  claim every pin in @pins {
    if pin.action == :muffle and pin.hole.drum == drum and beat % pin.hole.size == pin.hole.notch {
      not result
    }
  }

  // A drum sounds just when some pin reaches it, and all that do are strikes.
  claim result
    == (@pins.any(pin => pin.meets(drum, beat))
      and @pins.all(pin => pin.action == :strike or not pin.meets(drum, beat)))

  @acting(:strike, drum, beat) is not none and @acting(:muffle, drum, beat) is none
}

// What a drum plays depends on its own pins alone.
pub proof fn sound_alike(one: Wheels, other: Wheels, drum: Drum) {
  require every pin: Pin {
    if pin.hole.drum == drum { one.pins.has(pin) == other.pins.has(pin) }
  }

  claim every beat: Size { one.sounds(drum, beat) == other.sounds(drum, beat) }
}

// Whether every wheel that has a pin is back at its first notch after this many beats.
pub fn Wheels.are_in_step(self, beats: Size) -> Bool {
  // Each pin is then as far from its drum as it was at the start.
  claim result == every pin in @pins { (beats + pin.hole.notch) % pin.hole.size == pin.hole.notch }

  @pins.all(pin => beats % pin.hole.size == 0)
}

pub type Length = Size where it >= 1

// How many beats it takes until the wheels are in step with each other, and with a loop of `length`
// beats.
pub fn Wheels.cycle(self, length: Length = 1) -> Length {
  require length <= longest_cycle
  claim never panics
  claim terminates
  claim result <= longest_cycle * length
  claim result % length == 0 and @are_in_step(result)

  // It's the first time that they are.
  claim every sooner in 1..result { sooner % length != 0 or not @are_in_step(sooner) }

  prove every size: WheelSize { longest_cycle * length % size == 0 }
  var beats: Length = length
  while not @are_in_step(beats) {
    invariant beats % length == 0 and beats <= longest_cycle * length
    decreases longest_cycle * length - beats

    beats += length
  }

  beats
}

// Once the wheels are back in step, they play the same again.
pub proof fn repeats(wheels: Wheels, cycle: Length, drum: Drum, beat: Size) {
  require wheels.are_in_step(cycle)
  claim wheels.sounds(drum, beat) == wheels.sounds(drum, beat % cycle)

  prove every pin in wheels.pins { pin.meets(drum, beat) == pin.meets(drum, beat % cycle) }
}
