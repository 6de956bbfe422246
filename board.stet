// What the driver needs from the hardware: the chip's serial bus, and a timer.

pub module

// Microseconds since any fixed moment, such as the reset. This range lasts for 2,000 years.
pub type Micros = Int where 0 <= it < 1 << 56

// A transfer went wrong. The chip may have received all of it, or none.
pub data BusError {}

BusError is Shown {
  fn text(self) -> Text { "a transfer on the flash chip's bus failed" }
}

pub port Board {
  // Selects the chip, sends `command` and then `data`, and deselects it.
  send(command: [u8], data: [u8]) fails BusError

  // Selects the chip, sends `command`, receives enough bytes to fill `data`, and deselects it.
  receive(command: [u8], edit data: [u8]) fails BusError

  // Reads a clock that ticks every microsecond, and never goes back or wraps.
  now() -> Micros

  // Lets about this many microseconds pass.
  pause(micros: Micros)
}
