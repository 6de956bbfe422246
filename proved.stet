// Claims that need a board to be stated.

import ./board { Board, Micros }
import ./flash { Driver }

// The prover assumes that an unknown provider may allocate, so this one stands in for it.
type SilentBoard {}

SilentBoard is Board {
  fn send(self, _command: [u8], _data: [u8]) {}
  fn receive(self, _command: [u8], edit _data: [u8]) {}
  fn now(self) -> Micros { 0 }
  fn pause(self, _micros: Micros) {}
}

// Once a chip has been probed, the driver itself never touches the heap.
pub fn use_every_call(edit driver: Driver, address: Int, data: [u8], edit out: [u8]) {
  claim never allocates

  with Board = SilentBoard {} {
    driver.read(address, edit out)
    driver.update(address, data)
    driver.update_with_reads(address, data, (edit reader) => {
      reader.read(address, edit out) catch _ {}
    })

    driver.recover()
  }
}
