// Only a real file can be mapped. One that's cut meanwhile has to give a short read, and not a
// crash.
import io
import /src/source { Source }

fn main() -> u8 {
  io.save("image.bin", List.filled(1_000_000, u8(7)))
  file = Source.open("image.bin")
  var buffer = [u8(0); 100]
  if file.read_at(900_000, edit buffer) != 100 or buffer != [7; 100] {
    return io.report(1, "the file didn't read back")
  }

  io.open_to_write("image.bin").resize(500_000)
  if file.read_at(900_000, edit buffer) == 100 { return io.report(1, "the cut wasn't noticed") }
  if not file.has_shrunk() { return io.report(1, "the file's new size wasn't noticed") }
  0
}
