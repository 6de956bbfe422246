// Chips and data that several files of tests use.

import random
import ./simulator { Chip, Model }

pub fn noise(size: Size, seed: Int = 1) -> List<u8> {
  var rng = random.new(seed)
  rng.bytes(size)
}

// Returns a chip that's full of data.
pub fn used_chip(take model: Model = Model { capacity: 1 << 17 }) -> Chip {
  var chip = Chip.new(model)
  chip.memory = noise(chip.memory.size, seed: 0)
  chip
}
