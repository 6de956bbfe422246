// A simulated chip on a simulated board, for tests and demos. It follows CHIP.md, shares no code
// with the driver, and by default panics if it's sent a command that the data sheet forbids.

pub module

import crc
import random
import ./board { Board, BusError, Micros }

// How many times longer than the typical times the table says that the longest are.
pub type Margin = u16 where 1 <= it <= 10

// The table has to have room for the largest margin.
pub type ProgramMicros = u16 where it <= 0xffff / 10
pub type EraseMicros = u32 where it <= 0xffff_ffff / 10

pub data EraseCommand { opcode: u8, size: Size, micros: EraseMicros }

// One member of the chip's family. Its table gives these times as typical.
pub data Model {
  capacity: Size = 1 << 20,
  page_size: Size = 256,
  address_size: u8 = 3,
  program_micros: ProgramMicros = 700,
  can_suspend: Bool = true,
  suspend_latency: u16 = 20,
  min_run: u16 = 100,
  margin: Margin = 10,
  erases: List<EraseCommand> = [
    EraseCommand { opcode: 0x20, size: 4096, micros: 45_000 },
    EraseCommand { opcode: 0x52, size: 32_768, micros: 120_000 },
    EraseCommand { opcode: 0xd8, size: 65_536, micros: 150_000 },
  ],
}

pub fn Model.parameter_table(self) -> List<u8> {
  var bytes = copy "NORP".bytes
  bytes.extend([1, u8(@erases.size), @address_size, exponent(@capacity), exponent(@page_size)])
  bytes.push(if @can_suspend { 1 } else { 0 })
  for micros in [@program_micros, @program_micros * @margin, @suspend_latency, @min_run] {
    bytes.put_le16(micros)
  }

  for erase in @erases {
    bytes.extend([erase.opcode, exponent(erase.size)])
    bytes.put_le32(erase.micros)
    bytes.put_le32(erase.micros * @margin)
  }

  bytes.put_le32(crc.crc32(0, bytes))
  bytes
}

fn exponent(size: Size) -> u8 {
  require size.is_power_of_two()

  u8(u64(size).trailing_zeros())
}

pub data Block { address: Int, size: Int }

// The transfer with this number fails. If it `arrives`, the chip has acted on it all the same.
pub data Glitch { transfer: Int, arrives: Bool }

// The byte at this address keeps this value, whatever is programmed or erased.
pub data WornByte { address: Size, value: u8 }

// These times are in nanoseconds. `left` is the work that remained when the run began, at `since`.
// For an erase that's stopping, that's when it will have stopped.
data Erasure { block: Block, left: Int, since: Int }

type State = idle | programming(Int) | erasing(Erasure) | stopping(Erasure) | suspended(Erasure)

// It's shared so that a test can change it in the middle of an update.
pub shared type Chip {
  pub readonly model: Model,
  pub memory: List<u8>,
  pub parameter_table: List<u8>,
  pub is_write_protected: Bool = false,
  // How many times longer than is typical a program or an erase takes.
  pub slowdown: Size = 1,
  // With these, a program, an erase or a suspension takes any time that the table allows. Without
  // them, work takes its typical time, and a suspension takes the whole latency.
  pub dice: random.Rng? = none,
  // The usual bus runs at 50 MHz.
  pub nanos_per_byte: Size = 160,
  pub glitch: Glitch? = none,
  pub worn_byte: WornByte? = none,
  // A faulty bus can mislead any driver about the chip's state. A lenient chip doesn't panic at a
  // command that comes at the wrong time. It ignores it, and the answer reads as FF.
  pub is_lenient: Bool = false,
  pub readonly transfers: Int = 0,
  pub readonly erased: List<Block> = [],
  pub readonly programs: Int = 0,
  pub readonly suspensions: Int = 0,
  // How many of those came before the minimum run was over.
  pub readonly lost_runs: Int = 0,
  // The typical times of all the programs and erases so far.
  pub readonly work_micros: Int = 0,
  nanos: Int = 0,
  state: State = :idle,
  are_writes_enabled: Bool = false,
}

// Returns a blank chip.
pub fn Chip.new(take model: Model = Model {}) -> Chip {
  memory = List.filled(model.capacity, u8(0xff))
  parameter_table = model.parameter_table()
  Chip { model, memory, parameter_table }
}

// Returns the time on the board's clock.
pub fn Chip.micros(self) -> Micros { @nanos / 1000 }

// Returns whether an erase has been told to stop, and has neither finished nor been resumed since.
pub fn Chip.is_held_up(self) -> Bool { @state is :stopping(_) | :suspended(_) }

pub Chip is Board {
  fn send(edit self, command: [u8], data: [u8]) fails BusError {
    glitch = @begin_transfer()
    @advance((command.size + data.size) * @nanos_per_byte)
    if glitch is none or glitch?.arrives == true { @obey(command, data) }
    if glitch is not none { fail BusError {} }
  }

  fn receive(edit self, command: [u8], edit data: [u8]) fails BusError {
    if @begin_transfer() is not none {
      data.fill(0xa5)
      fail BusError {}
    }

    @advance(command.size * @nanos_per_byte)
    @answer(command, edit data)
    @advance(data.size * @nanos_per_byte)
  }

  fn now(self) -> Micros { @micros() }

  fn pause(edit self, micros: Micros) { @advance(micros * 1000) }
}

// Counts a transfer, and returns the glitch if this is the one that it hits.
fn Chip.begin_transfer(edit self) -> Glitch? {
  @transfers += 1
  if @glitch?.transfer == @transfers { @glitch } else { none }
}

fn Chip.advance(edit self, nanos: Int) {
  @nanos += nanos
  match @state {
    :programming(until) => if @nanos >= until { @state = :idle }
    :erasing(erasure) => if @nanos >= erasure.since + erasure.left {
      @memory[erasure.block.address..][..erasure.block.size].fill(0xff)
      @state = :idle
    }
    :stopping(erasure) => if @nanos >= erasure.since { @state = :suspended(erasure) }
    :idle | :suspended(_) => {}
  }

  if @worn_byte is some(worn) { @memory[worn.address] = worn.value }
}

fn Chip.is_busy(self) -> Bool { @state is :programming(_) | :erasing(_) | :stopping(_) }

fn Chip.answer(self, command: [u8], edit data: [u8]) {
  if command == [0x05] {
    is_suspended = @state is :suspended(_)
    data.fill(u8(Int(@is_busy()) + 2 * Int(@are_writes_enabled) + 4 * Int(is_suspended)))
    return
  }

  data.fill(0xff)
  if @is_busy() {
    if @is_lenient { return } else { panic("a busy chip was read") }
  }

  match command.first() else panic("a command was empty") {
    0x5a => {
      offset = address_in(command, 3)
      for at in 0..data.size { data[at] = @parameter_table.get(offset + at) else 0xff }
    }
    0x03 => {
      address = address_in(command, @model.address_size)
      if address + data.size > @memory.size { panic("a read went past the end of the chip") }
      if @state is :suspended(Erasure { block, .. }) {
        overlaps = address < block.address + block.size and block.address < address + data.size
        if overlaps {
          if @is_lenient { return } else { panic("a half-erased block was read") }
        }
      }

      data.copy_from(@memory[address..address + data.size])
    }
    else => panic("an unknown opcode was sent")
  }
}

fn Chip.obey(edit self, command: [u8], data: [u8]) {
  if command == [0x75] { return @suspend() }
  if command == [0x7a] { return @resume() }
  if @state is not :idle {
    if @is_lenient { return } else { panic("a chip was written to before it had finished") }
  }

  if command == [0x06] {
    @are_writes_enabled = not @is_write_protected
    return
  }

  if not @are_writes_enabled {
    if @is_lenient { return } else { panic("a chip was written to without enabling writes") }
  }

  @are_writes_enabled = false
  address = address_in(command, @model.address_size)
  if address >= @memory.size { panic("a write was past the end of the chip") }
  if command[0] == 0x02 { @program(address, data) } else { @erase(command[0], address) }
}

fn Chip.program(edit self, address: Int, data: [u8]) {
  crosses_page = address % @model.page_size + data.size > @model.page_size
  if crosses_page { panic("a program command crossed a page boundary") }
  for at, byte in data { @memory[address + at] &= byte }
  @programs += 1
  @work_micros += @model.program_micros
  @state = :programming(@nanos + @work_nanos(@model.program_micros))
}

fn Chip.erase(edit self, opcode: u8, address: Int) {
  command = @model.erases.first_where(erase => erase.opcode == opcode)
    else panic("an unknown opcode was sent")
  if address % command.size != 0 { panic("an erase didn't begin at the start of a block") }
  block = Block { address, size: command.size }
  @erased.push(block)
  @work_micros += command.micros
  @state = :erasing(Erasure { block, left: @work_nanos(command.micros), since: @nanos })

  // Until the erase is over, each byte is neither what it was nor blank.
  for edit byte in @memory[address..address + block.size] { byte = ~byte & 0x7f }
}

fn Chip.work_nanos(edit self, typical_micros: Int) -> Int {
  typical = typical_micros * 1000
  @pick_nanos(typical, typical * @model.margin) * @slowdown
}

// The extremes are picked as often as all the times between them.
fn Chip.pick_nanos(edit self, usual: Int, longest: Int) -> Int {
  edit dice = @dice else return usual
  match dice.below(4) {
    0 => 0
    1 => longest
    else => dice.between(0, longest)
  }
}

fn Chip.suspend(edit self) {
  if not @model.can_suspend { panic("a chip that can't suspend was told to") }
  :erasing(erasure) = @state else return
  run = @nanos - erasure.since
  is_too_soon = run < Int(@model.min_run) * 1000
  @suspensions += 1
  @lost_runs += Int(is_too_soon)

  // An erase that's nearly over finishes instead. Any other gets no further while it's stopping.
  latency = Int(@model.suspend_latency) * 1000
  delay = @pick_nanos(latency, latency)
  left = erasure.left - if is_too_soon { 0 } else { run }
  if left <= delay { return }
  @state = :stopping(Erasure { ..erasure, left, since: @nanos + delay })
}

fn Chip.resume(edit self) {
  :suspended(erasure) = @state else return
  @state = :erasing(Erasure { ..erasure, since: @nanos })
}

fn address_in(command: [u8], size: Int) -> Int {
  if command.size != 1 + size { panic("an address had the wrong number of bytes") }
  var address = 0
  for byte in command[1..] { address = address * 256 + byte }
  address
}
