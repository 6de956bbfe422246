import codec

// A table that was put together by hand from CHIP.md, with its erase commands out of order.
fn sample() -> List<u8> {
  header = "4e4f5250" + "01" + "03" + "03" + "18" + "08" + "01" + "bc02b80b" + "1400" + "6400"
  erases = "d810f049020080841e00" + "200cc8af0000801a0600" + "520fc0d40100006a1800"
  codec.from_hex(header + erases + "446d1260") else panic("the sample is hexadecimal")
}

// Returns the sample with some bytes changed, and a checksum that matches them.
fn sample_with(changes: [(Int, u8)]) -> List<u8> {
  var bytes = sample()
  for (at, byte) in changes { bytes[at] = byte }
  bytes.truncate(header_size + entry_size * Int(bytes[5]))
  bytes.put_le32(crc.crc32(0, bytes))
  bytes
}

test "a table gives the chip's sizes and times" {
  chip = parse(sample())
  expect (chip.capacity, chip.page_size, chip.sector_size) == (1 << 24, 256, 4096)
  expect chip.address_size == 3
  expect chip.program == Timing { typical: 700, longest: 3000 }
  expect chip.suspend == Suspend { latency: 20, min_run: 100 }
  expect chip.erases == [
    Erase { opcode: 0x20, size: 4096, timing: Timing { typical: 45_000, longest: 400_000 } },
    Erase { opcode: 0x52, size: 32_768, timing: Timing { typical: 120_000, longest: 1_600_000 } },
    Erase { opcode: 0xd8, size: 65_536, timing: Timing { typical: 150_000, longest: 2_000_000 } },
  ]
}

test "only bit 0 of the flags says whether erases can be suspended" {
  expect parse(sample_with([(9, 0xfe)])).suspend is none
  expect parse(sample_with([(9, 0xff)])).suspend is not none
}

test "of two commands for one size, the quicker is kept" {
  expect parse(sample_with([(39, 16)])).erases.map(erase => erase.opcode) == [0x20, 0x52]
}

test "four address bytes reach 4 GiB" {
  expect parse(sample_with([(6, 4), (7, 32)])).capacity == 1 << 32
  expect parse(sample_with([(6, 4), (7, 33)])) fails :bad_capacity
}

test "a table that makes no sense is refused" {
  expect parse(sample_with([(0, 'X')])) fails :no_signature
  expect parse(sample_with([(4, 2)])) fails :unknown_version
  expect parse(sample_with([(5, 0)])) fails :no_erase
  expect parse(sample_with([(6, 2)])) fails :bad_capacity
  expect parse(sample_with([(7, 25)])) fails :bad_capacity
  expect parse(sample_with([(7, 15)])) fails :sizes_do_not_nest
  expect parse(sample_with([(8, 13)])) fails :sizes_do_not_nest
  expect parse(sample_with([(8, 255)])) fails :sizes_do_not_nest
  expect parse(sample_with([(19, 255)])) fails :sizes_do_not_nest
  expect parse(sample_with([(18, 0x20)])) fails :opcode_clash
  expect parse(sample_with([(18, 0x02)])) fails :opcode_clash
  expect parse(sample_with([(13, 0)])) fails :bad_timing
  expect parse(sample_with([(26, 0)])) fails :bad_timing
}

test "a table with any bit flipped is refused" {
  var bytes = sample()
  bytes[each(0..52)] ^= u8(1) << each(0..8)
  expect parse(bytes) fails _
}

test "a table that's cut short is refused" { expect parse(sample()[..each(0..52)]) fails _ }
