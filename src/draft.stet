// Saves a file by the same steps as `io.save_with`, whole or not at all, but lets every core write
// to it at once.
import io
import system { OpenFile }

// A large file takes its space this much at a time, which makes writing it about a fifth faster.
const reserve_bytes = 1 << 25

// Whichever core writes past a multiple of this syncs the file. So the disk works while the other
// cores do, and there's little to wait for at the end.
const flush_bytes = 1 << 26

const move_bytes = 1 << 18

// A hidden file, which takes its name once it's complete.
pub type Draft { file: io.File }

// Calls `fill` with a draft, and saves as many bytes of it as that returns. It does nothing unless
// `path` is a plain file that can be replaced, and leaves the rest to `io.save_or_print`.
pub fn save<E>(path: Path, fill: fn(Draft) -> Size? fails E | io.Error) {
  if not (is_plain_file(path) catch _ { false }) { return }
  name = path.name() else return
  :ok(folder) = Disk.open_to_change(:path(path)) else return
  :ok(handle) = Disk.draft(folder, name.bytes, :writable, none) else return

  draft = Draft { file: io.File.of(handle, path.display()) }
  {
    if fill(draft) is some(size) { draft.publish(size, path) } else { draft.discard() }
  } catch e {
    draft.discard()
    fail e
  }
}

fn is_plain_file(path: Path) -> Bool {
  text = path.display()
  if text.ends_with("/") or text.ends_with("/.") { return false }
  if text.starts_with("/dev/") and not text.starts_with("/dev/shm/") { return false }

  stat = io.stat_no_follow(path) else return true
  stat.kind is :file
}

fn Draft.publish(self, size: Size, path: Path) {
  if @file.size() > size { @file.resize(size) }
  @file.sync()
  match Disk.publish(@file.handle, false, false) {
    :done => io.sync_parent(path)
    :failed(reason) => fail @file.error(reason)
    :timed_out | :canceled | :malformed => fail @file.error(:other)
  }
}

// If this fails, the next save of the same file removes what's left.
fn Draft.discard(self) { _ = Disk.unlink(@file.handle) }

// Makes room for bytes that are about to be written. It's only for speed, so it may fail, and it
// leaves a disk's last space for what's sure to need it.
pub fn Draft.reserve(self, at: Size, size: Size) {
  (from, to) = (max(at, 1).round_up(reserve_bytes), (at + size).round_up(reserve_bytes))
  if from < to and Disk.free_space(@file.handle) is :ok(free) and free > 32 * (to - from) {
    _ = Disk.reserve(@file.handle, from, to - from)
  }
}

pub fn Draft.write_at(self, at: Size, bytes: [u8]) {
  if bytes.is_empty() { return }

  @file.write_at(at, bytes)
  if at / flush_bytes != (at + bytes.size) / flush_bytes { @file.sync() }
}

// Puts `start` in place of the first `old_size` of the draft's `size` bytes, and returns its new
// size.
pub fn Draft.replace_start(self, old_size: Size, start: [u8], size: Size) -> Size {
  growth = start.size - old_size
  moves = if growth == 0 { 0 } else { (size - old_size).ceil_div(move_bytes) }
  for step in 0..moves {
    // Each block has to move before another lands on it.
    at = old_size + move_bytes * if growth < 0 { step } else { moves - 1 - step }
    block = @file.read_exact(at, min(move_bytes, size - at)) else fail @file.error(:changed)
    @write_at(at + growth, block)
  }

  @write_at(0, start)
  size + growth
}
