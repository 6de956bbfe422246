// What the traffic on the bus shows about one byte of the chip. Only proofs keep this. They hold
// for every witness, so what they say about its byte is true of each byte of the chip.
//
// It doesn't trust a program or an erase to work. All that it takes for granted is that a read
// gives the byte's value, and that nothing changes the byte but a command that's aimed at it.

import ./transfers { Span }

// A byte is `misread` for good once two reads of it differ, with no write between them. Then the
// bus or the chip has broken those assumptions, and the claims say nothing about it.
pub spec type Knowledge = unknown | known(u8) | misread

pub spec data Witness { address: Int, byte: Knowledge }

// `found` was read from `start` on.
pub spec fn Witness.after_reading(self, start: Int, found: [u8]) -> Witness {
  if not 0 <= @address - start < found.size { return self }
  value = found[@address - start]
  is_believable = @byte is :unknown or @byte == :known(value)
  Witness { ..self, byte: if is_believable { :known(value) } else { :misread } }
}

// A program or an erase was aimed at `target`, and may have left anything there.
pub spec fn Witness.after_writing(self, target: Span) -> Witness {
  if target.has(@address) and @byte is :known(_) {
    Witness { ..self, byte: :unknown }
  } else {
    self
  }
}

pub spec fn Witness.has_value(self, value: u8) -> Bool {
  @byte is :misread or @byte == :known(value)
}

// Says that the chip is known to hold `bytes` from `start` on.
pub spec fn Witness.shows(self, start: Int, bytes: [u8]) -> Bool {
  if 0 <= @address - start < bytes.size { @has_value(bytes[@address - start]) } else { true }
}

// Says that the byte still has any value that it was known to have earlier.
pub spec fn Witness.keeps(self, earlier: Witness) -> Bool {
  @address == earlier.address
    and (earlier.byte is :unknown or @byte is :misread or @byte == earlier.byte)
}

// Says the same, unless the byte is between these addresses.
pub spec fn Witness.keeps_outside(self, earlier: Witness, start: Int, end: Int) -> Bool {
  @keeps(earlier.after_writing(Span { start, end }))
}

// Says that the byte is known to need a bit set, if `bytes` are to be there from `start` on.
pub spec fn Witness.lacks_bit(self, start: Int, bytes: [u8]) -> Bool {
  0 <= @address - start < bytes.size
    and @byte is :known(value)
    and (value & bytes[@address - start]) != bytes[@address - start]
}
