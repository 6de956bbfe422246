// The chip's commands, as they go over the bus. Nothing here waits for the chip, and contact.stet
// says when an answer can be believed.

import ./board { Board }
import ./opcodes
import ./parameters { Erase, Parameters }
import ./problem { Problem }
import ./transfers { Span, address_in, is_signal, target_of, was_read }

const busy_bit: u8 = 1
const writes_enabled_bit: u8 = 2
const suspended_bit: u8 = 4

pub type Status = ready | busy | suspended

// What a status byte means, by CHIP.md.
spec fn status_in(byte: u8) -> Status {
  if byte % 2 == 1 { :busy } else if byte / 4 % 2 == 1 { :suspended } else { :ready }
}

pub fn status() -> Status {
  claim if succeeds {
    any Board.receive(command, answer) returned _ {
      command == [0x05] and answer.size == 1 and result == status_in(answer[0])
    }
  }

  bits = status_bits()
  if (bits & busy_bit) != 0 { return :busy }
  if (bits & suspended_bit) != 0 { :suspended } else { :ready }
}

fn status_bits() -> u8 {
  var answer = [u8(0)]
  receive([opcodes.read_status], edit answer)

  // A bus that nothing drives reads as all ones, which would otherwise look like a busy chip.
  if answer[0] > (busy_bit | writes_enabled_bit | suspended_bit) { fail Problem.no_answer }
  answer[0]
}

pub fn read_table(edit out: [u8]) { receive([opcodes.read_table, 0, 0, 0], edit out) }

pub fn read_data(chip: Parameters, address: Int, edit out: [u8]) {
  claim if succeeds { was_read(chip, address, out) }

  command = addressed(chip, opcodes.read_data, address)
  receive(command[..1 + chip.address_size], edit out)
}

// This has to come before each program or erase.
pub fn enable_writes() {
  signal(opcodes.enable_writes)
  if not are_writes_enabled() { fail Problem.write_protected }
}

pub fn are_writes_enabled() -> Bool { (status_bits() & writes_enabled_bit) != 0 }

pub fn program(chip: Parameters, address: Int, data: [u8]) {
  claim before Board.send(command, sent) {
    target_of(chip, command, sent) == Span { start: address, end: address + data.size }
      and command[0] == 0x02
  }

  command = addressed(chip, opcodes.program, address)
  send(command[..1 + chip.address_size], data)
}

pub fn erase(chip: Parameters, kind: Erase, address: Int) {
  proved require chip.can_erase(kind, address)

  claim before Board.send(command, sent) {
    target_of(chip, command, sent) == Span { start: address, end: address + kind.size }
  }

  command = addressed(chip, kind.opcode, address)
  send(command[..1 + chip.address_size], [])
}

pub fn suspend() { signal(opcodes.suspend) }

pub fn resume() {
  signal(opcodes.resume)

  // Suspended time isn't counted toward a timeout, so such a chip would be waited for forever.
  if status() is :suspended { fail Problem.no_answer }
}

// Returns an opcode and then an address. If that takes three bytes, the last byte is spare.
fn addressed(chip: Parameters, opcode: u8, address: Int) -> [u8; 5] {
  require 0 <= address < chip.capacity

  claim result[0] == opcode and address_in(chip, result[..1 + chip.address_size]) == address

  bytes = u32(address).be_bytes()
  if chip.address_size == 4 {
    [opcode, bytes[0], bytes[1], bytes[2], bytes[3]]
  } else {
    [opcode, bytes[1], bytes[2], bytes[3], 0]
  }
}

// Sends a command that changes none of the chip's bytes.
fn signal(opcode: u8) {
  proved require is_signal([opcode], [])

  claim before Board.send(command, sent) { command == [opcode] and sent == [] }

  send([opcode], [])
}

fn send(command: [u8], data: [u8]) {
  Board.send(command, data) catch _ { fail Problem.bus_error }
}

fn receive(command: [u8], edit data: [u8]) {
  // The commands that have an answer change nothing.
  proved require command.size > 0 and command[0] is 0x03 | 0x05 | 0x5a

  Board.receive(command, edit data) catch _ { fail Problem.bus_error }
}
