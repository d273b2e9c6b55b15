import shared_memory { SharedMemory }
import system { FakeDisk }

fn contents(size: Size) -> List<u8> { List.filled_by(size, at => u8(at % 251)) }

fn disk_with_files() -> FakeDisk {
  var disk = FakeDisk.new()
  for size in [100, min_mapped_size] { disk.files["{size}.bin"] = contents(size) }
  disk
}

with Fs, Disk, FileInfo, FileControl = disk_with_files()

// test/cut_while_mapped.stet tries a file that is mapped.
test "a file that's small or can't be mapped reads back, and a part past its end is short" {
  SharedMemory.map_file.answer_next(:failed(:invalid))
  size = each(100, min_mapped_size)
  file = Source.open("./{size}.bin")
  var buffer = [u8(0); 10]
  expect file.size == size
  expect file.read_at(size - 10, edit buffer) == 10 and buffer[..] == contents(size)[size - 10..]
  expect file.read_at(size - 9, edit buffer) < 10
}
