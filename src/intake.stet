// Decides when the head office has finished saving a list.
import error
import io

pub type Intake {
  file: Path,
  // How long the file has to stay the same before it counts as saved.
  settle: Duration,
  last_seen: Seen? = none,
}

data Seen { stat: io.Stat, since: MonotonicTime, is_handled: Bool = false }

pub type Arrival = nothing | unfinished(look_again_in: Duration) | saved(prices: List<u8>)

pub fn Intake.new(file: Path, settle: Duration) -> Intake { Intake { file, settle } }

// Keeps returning a saved list until `mark_handled` is called.
pub fn Intake.look(edit self) -> Arrival {
  stat = io.stat(@file) else {
    @last_seen = none
    return :nothing
  }

  now = Clock.monotonic()
  seen = if @last_seen is some(same) and same.stat == stat {
    same
  } else {
    Seen { stat, since: now }
  }

  @last_seen = seen
  if seen.is_handled { return :nothing }
  if stat.kind is not :file { fail io.error(@file, :not_file) }
  if now < seen.since + @settle { return :unfinished(seen.since + @settle - now) }
  if @has_writer() { return :unfinished(@settle) }

  prices = io.read(@file)
  if @has_writer() or io.stat(@file) != stat { return :unfinished(@settle) }
  if prices.is_empty() {
    fail error.other("the saved list is empty, so it won't be released")
  }

  :saved(prices)
}

// Says that the list from the last look is in the ledger, so it needn't be read again.
pub fn Intake.mark_handled(edit self) {
  if edit @last_seen is some(seen) { seen.is_handled = true }
}

fn Intake.has_writer(self) -> Bool { io.is_open_for_writing(@file) == true }
