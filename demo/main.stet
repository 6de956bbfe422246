// Runs the same code on three makes of simulated chip. It installs a firmware image, plays a sound
// from the chip meanwhile, and then changes a setting in two ways.

import flash
import random
import flash/board { Board }
import flash/simulator { Chip, EraseCommand, Model }

const settings_at = 0x6000
const image_at = 0x6100
const image_size = 200_000
const sound_at = 0x8_0000

fn main() {
  try_chip("Aster A8: erases of 4, 32 and 64 KiB", Model {})
  try_chip("Birch B8: erases of 256 bytes and 16 KiB", Model {
    page_size: 128,
    program_micros: 400,
    erases: [
      EraseCommand { opcode: 0x81, size: 256, micros: 8000 },
      EraseCommand { opcode: 0xd7, size: 16_384, micros: 40_000 },
    ],
  })

  try_chip("Cedar C8: erases of 4 and 64 KiB, which can't be suspended", Model {
    can_suspend: false,
    erases: [
      EraseCommand { opcode: 0x21, size: 4096, micros: 30_000 },
      EraseCommand { opcode: 0xdc, size: 65_536, micros: 250_000 },
    ],
  })
}

fn try_chip(title: Str, take model: Model) {
  Console.print(title)
  var rng = random.new(1), chip = Chip.new(model)
  chip.memory = rng.bytes(chip.memory.size)
  chip.memory[settings_at] = 0b1111

  // On real hardware, your own provider of Board takes the simulated chip's place.
  var driver = with Board = edit chip { flash.probe() }

  var seen = Seen {}
  wait = with Board = edit chip { install_while_playing(edit driver, rng.bytes(image_size)) }
  seen.report("install an image", chip)
  Console.print("    the sound's longest wait was {in_ms(wait)}")

  with Board = edit chip { driver.update(settings_at, [0b0111]) }
  seen.report("clear a bit", chip)

  with Board = edit chip { driver.update(settings_at, [0b1111]) }
  seen.report("set it again", chip)
}

// Reads 64 bytes of sound every 2 ms, and returns the longest that any of them was late.
fn install_while_playing(edit driver: flash.Driver, image: [u8]) -> Int {
  var samples = [u8(0); 64], due = Board.now(), longest_wait = 0
  driver.update_with_reads(image_at, image, (edit reader) => {
    if Board.now() < due { return }
    reader.read(sound_at, edit samples) catch e { Log.line("the sound skipped: {e}") }
    longest_wait = max(longest_wait, Board.now() - due)
    due = Board.now() + 2000
  })

  longest_wait
}

type Seen { micros: Int = 0, programs: Int = 0, erases: Int = 0 }

// Prints what the simulated chip has done since the last report.
fn Seen.report(edit self, label: Str, chip: Chip) {
  var counts = Map<Int, Int>()
  for block in chip.erased[@erases..] { counts.increment(block.size) }
  sizes = counts.map((size, count) => "{count} x {size}")
  erased = if sizes.is_empty() { "nothing" } else { sizes.join(" + ") }
  programs = (chip.programs - @programs).with_noun("program", "programs")
  Console.print("  {label}: {in_ms(chip.micros() - @micros)}, {programs}, erased {erased}")
  self = Seen { micros: chip.micros(), programs: chip.programs, erases: chip.erased.size }
}

fn in_ms(micros: Int) -> Text { "{(F64(micros) / 1000.0).to_fixed(1)} ms" }
