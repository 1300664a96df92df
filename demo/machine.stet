// A made-up machine that prints one status symbol each second. Its mood can only be guessed, since
// every mood prints most of the symbols.

import random

const alphabet = ".o*!"

// The weights are for the symbols of the alphabet, and for the mood that comes next.
table Mood | outputs: [F64; 4]       | next: [F64; 3] {
  idle     | [85.0, 13.0, 2.0, 0.0]  | [96.0, 4.0, 0.0]
  working  | [35.0, 55.0, 9.0, 1.0]  | [4.0, 93.0, 3.0]
  strained | [5.0, 35.0, 45.0, 15.0] | [1.0, 7.0, 92.0]
}

pub type Machine { rng: random.Rng, mood: Mood = :idle }

pub fn Machine.new(seed: Int) -> Machine { Machine { rng: random.new(seed) } }

pub fn Machine.run(edit self, seconds: Size) -> List<u8> {
  List.filled_by(seconds, _ => {
    @mood = Mood.all[@rng.weighted(@mood.next) else never]
    alphabet[@rng.weighted(@mood.outputs) else never]
  })
}
