// Decides when the head office has finished saving a list.
import error
import file_details
import io
import system { FileTime }
import unix { ChangeKind }
import ./office { Office }

pub type Intake {
  source: Office,
  // How long the file has to stay the same before it counts as saved.
  settle: Duration,
  last_seen: Seen? = none,
  // Whether inotify has reported a write, and no close since.
  is_mid_write: Bool = false,
}

// A writer can put the modification time back, but not the time of the file's last change.
data Stamp { stat: io.Stat, changed: FileTime? }

data Seen { stamp: Stamp, since: MonotonicTime, is_handled: Bool = false }

pub type Arrival =
  | nothing
  | unfinished(look_again_in: Duration)
  | left_open  // It has stopped changing, but its writer hasn't closed it.
  | saved(prices: List<u8>)

pub fn Intake.new(source: Office, settle: Duration) -> Intake { Intake { source, settle } }

// Takes in what inotify reported about the file.
pub fn Intake.notice(edit self, change: ChangeKind) {
  // A write within one tick of the disk's clock may change nothing in the file's Stamp.
  @last_seen = none
  if change is not :metadata_changed { @is_mid_write = change is :written }
}

// Keeps returning a saved list until `mark_handled` is called.
pub fn Intake.look(edit self) -> Arrival {
  file = @source.prices_file()
  stamp = stamp_of(file) else {
    @last_seen = none
    return :nothing
  }

  now = Clock.monotonic()
  seen = if @last_seen is some(same) and same.stamp == stamp {
    same
  } else {
    Seen { stamp, since: now }
  }

  @last_seen = seen
  if seen.is_handled { return :nothing }
  if stamp.stat.kind is not :file { fail io.error(file, :not_file) }
  if now < seen.since + @settle { return :unfinished(seen.since + @settle - now) }
  if @has_writer() { return :left_open }

  prices = io.read(file)
  if @has_writer() or stamp_of(file) != stamp { return :unfinished(@settle) }
  if prices.is_empty() {
    fail error.other("the saved list is empty, so it won't be released")
  }

  :saved(prices)
}

fn stamp_of(file: Path) -> Stamp? {
  Stamp { stat: try io.stat(file), changed: file_details.metadata(file, follow: true)?.changed }
}

// Says that the list from the last look is in the ledger, so it needn't be read again.
pub fn Intake.mark_handled(edit self) {
  if edit @last_seen is some(seen) { seen.is_handled = true }
}

// Linux only answers for a file of this user's, and the head office's program may run as another.
fn Intake.has_writer(self) -> Bool {
  io.is_open_for_writing(@source.real_prices_file()) else @is_mid_write
}
