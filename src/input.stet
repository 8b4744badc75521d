// A file that's read a piece at a time, in any order and on any core.
import io

// A file that's smaller than this is read whole. So is a pipe, which can only be read once.
const min_open_bytes = 1 << 16

pub type Input = held(List<u8>) | open(file: io.File, size: Size)

// Sets a failure to read apart from a failure to write.
pub data Unreadable { error: io.Error }

pub fn open(path: Path) -> Input {
  open_or_read(path) catch error { fail Unreadable { error } }
}

fn open_or_read(path: Path) -> Input {
  if io.stat(path) is some(stat) and stat.kind is :file and stat.size >= min_open_bytes {
    file = io.open(path)
    size = file.size()
    return :open(file, size)
  }

  :held(io.reader(path).read_all())
}

pub fn Input.size(self) -> Size {
  match self {
    :held(bytes) => bytes.size
    :open(_, size) => size
  }
}

// Some of an input's bytes, from the offset `start`.
pub type Window { pub readonly start: Size = 0, bytes: List<u8> = [] }

pub fn Window.new() -> Window { Window {} }

pub fn Window.end(self) -> Size { @start + @bytes.size }

pub spec fn Window.is_on(self, file: [u8]) -> Bool {
  @start + @bytes.size <= file.size and @bytes == file[@start..@start + @bytes.size]
}

// Returns the bytes between two offsets in the input, or as many of them as the window has.
pub fn Window.between(self, from: Size, to: Size) -> [u8] {
  claim every file: List<u8> {
    if @is_on(file) { result == file[min(from, @end())..min(to, @end())] }
  }

  @bytes[min(from, @end()) - @start..min(to, @end()) - @start]
}

// Reads the bytes between two offsets, or as many of them as the input has.
pub fn Window.load(edit self, input: Input, from: Size, to: Size) {
  claim never uses files except [files.read]
  claim if succeeds {
    @start == min(from, input.size()) and @end() == min(to, input.size())
  }

  claim if succeeds {
    match input {
      :held(bytes) => @is_on(bytes)
      :open(file, size) => every contents: List<u8> {
        if io.holds(file.name, contents) and contents.size == size { @is_on(contents) }
      }
    }
  }

  @start = min(from, input.size())
  size = min(to, input.size()) - @start
  @bytes.grow_to(size, 0)
  @bytes.truncate(size)
  match input {
    :held(bytes) => @bytes.copy_from(bytes[@start..][..size])
    :open(file, _) => {
      count = file.read_at(@start, edit @bytes) catch error { fail Unreadable { error } }
      if count < size { fail Unreadable { error: file.error(:changed) } }
    }
  }
}
