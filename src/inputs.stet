// Reads a lane's standard input by lines, without waiting too long or keeping too much.
import io
import tasks
import ./paces { Pace }
import ./shutdowns { Shutdown }

const max_line_bytes = 4096

// This stands in for a line that's too long to keep.
const noise = "(noise)"

pub type Event = line(List<u8>) | quiet | ended | broken(io.Error)

pub type Input { reader: io.Reader, is_in_noise: Bool = false }

pub fn Input.new() -> Input { Input { reader: io.stdin() } }

// Returns a line that's waiting even if there's no time to wait. A signal or the pace may end the
// wait early.
pub fn Input.next(edit self, wait: Duration, edit shutdown: Shutdown, edit pace: Pace) -> Event {
  allowed = pace.begin_look(Clock.monotonic())

  // A file's lines are all waiting, so its read is never cut short, however slow the disk.
  is_file = @reader.size() is not none
  event = if is_file { @read() } else { shutdown.limit_read(min(wait, allowed), () => @read()) }
  pace.end_look(Clock.monotonic(), found_nothing: event is :quiet)
  event
}

fn Input.read(edit self) -> Event {
  found = @reader.read_line(max_line_bytes) catch e {
    if e.reason is :too_large { return @drop_noise() }
    return if tasks.is_canceled() { :quiet } else { :broken(e) }
  }

  line = found else return :ended
  ends_noise = replace(edit @is_in_noise, false)
  :line(if ends_noise { [] } else { line })
}

// After its first piece, a long line comes as blank lines, so the lane can do its chores in
// between.
fn Input.drop_noise(edit self) -> Event {
  @reader.skip(max_line_bytes)
  has_begun = replace(edit @is_in_noise, true)
  :line(if has_begun { [] } else { copy noise.bytes })
}
