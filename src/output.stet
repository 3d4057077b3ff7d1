// Standard output, which is written only when its owner says so.
import io

const piece_size = 1 << 16

pub data Output { text: Text = "" }

pub data OutputLost { cause: io.Error }

pub fn Output.print(edit self) {
  io.write_stdout(@text) catch cause { fail OutputLost { cause } }
  @text.clear()
}

pub fn Output.is_full(self) -> Bool { @text.size >= piece_size }

pub fn Output.print_if_full(edit self) {
  if @is_full() { @print() }
}
