import ./parameters { Flaw }

pub type Problem =
  | bus_error
  | no_answer
  | bad_table(Flaw)
  | out_of_range
  | timed_out
  | write_protected
  | mismatch(Int)
  | needs_memory(Int)
  | needs_recovery
  | update_in_stream
  | second_stream
  | no_stream
  | not_given

pub Problem is Shown {
  fn text(self) -> Text {
    match self {
      :bus_error => "a transfer on the flash chip's bus failed"
      :no_answer => "no flash chip answers, or its status makes no sense"
      :bad_table(flaw) => "the flash chip's parameter table was refused, as {flaw.description}"
      :out_of_range => "the range isn't inside the flash chip, or the piece isn't inside its stream"
      :timed_out => "the flash chip stayed busy for too long"
      :write_protected => "the flash chip is write-protected"
      :mismatch(address) => "the flash chip's byte at 0x{address.hex(6)} read back wrong"
      :needs_memory(bytes) => "the flash chip needs {bytes} bytes, which is more than max_memory"
      :needs_recovery => "an update failed with its neighbors erased, and they aren't back yet"
      :update_in_stream => "a stream is open, and the update is in its range or needs an erase"
      :second_stream => "another stream is still open"
      :no_stream => "a piece was given with no stream open"
      :not_given => "a read takes in bytes that the stream hasn't been given yet"
    }
  }
}
