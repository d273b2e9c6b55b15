// Reads many small parts of a file. A large one is mapped, so that a part takes no system call.
import io
import shared_memory { Mapping }

pub type Source { pub readonly name: Text, pub readonly size: Size, access: Access }

type Access = mapped(Mapping) | unmapped(io.File)

// Mapping a smaller file takes longer than reading it.
const min_mapped_size = 256 * 1024

pub fn Source.open(path: Path) -> Source {
  file = io.open(path)
  (name, size) = (copy file.name, file.size())
  if size < min_mapped_size { return Source { name, size, access: :unmapped(file) } }

  // Some file systems can't map a file. The attempt closes it, so it has to be opened again.
  mapping = shared_memory.map(file.into_handle(), size, :in_order) catch _ {
    return Source { name, size, access: :unmapped(io.open(path)) }
  }

  Source { name, size, access: :mapped(mapping) }
}

// Returns less than the buffer's size if the file ends first, as when it's been cut since it was
// opened.
pub fn Source.read_at(self, at: Int, edit buffer: [u8]) -> Int {
  match @access {
    :unmapped(file) => file.read_at(at, edit buffer)
    :mapped(mapping) => {
      if not (0 <= at <= mapping.size - buffer.size) { return 0 }
      mapping.all().copy_to(at, edit buffer) catch shared_memory.Lost(_) { return 0 }
      buffer.size
    }
  }
}

// A short read doesn't show every cut, since the rest of a mapped file's last page reads as zeros.
pub fn Source.has_shrunk(self) -> Bool {
  size_now = match @access {
    :unmapped(file) => file.size()
    :mapped(mapping) => mapping.file.size() catch reason { fail io.Error { path: @name, reason } }
  }

  size_now < @size
}
