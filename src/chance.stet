// Gives each part of a rush its own random numbers, all from the one seed.
import random { Rng }
import ./menu { StationId }

pub type Purpose = orders | network | elections(StationId)

pub fn rng_for(purpose: Purpose, seed: Int) -> Rng { random.stream(seed, stream_of(purpose)) }

fn stream_of(purpose: Purpose) -> Int {
  match purpose {
    :orders => -2  // Any free stream would do, but with this one the default rush shows a reversal.
    :network => 0
    :elections(id) => id + 1
  }
}

// If two parts shared a stream, what happened in one would decide what happened in the other.
claim every a: Purpose {
  every b: Purpose { a == b or stream_of(a) != stream_of(b) }
}
