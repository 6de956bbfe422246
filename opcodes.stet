// The commands that every chip has. Those that erase are listed in its parameter table.

pub const program: u8 = 0x02
pub const read_data: u8 = 0x03
pub const read_status: u8 = 0x05
pub const enable_writes: u8 = 0x06
pub const read_table: u8 = 0x5a
pub const suspend: u8 = 0x75
pub const resume: u8 = 0x7a

pub fn is_reserved(opcode: u8) -> Bool {
  [program, read_data, read_status, enable_writes, read_table, suspend, resume].has(opcode)
}
