// Uses inotify to start a round as soon as a list, a receipt or an order arrives. It doesn't report
// what other machines write to a network mount, and it can run out of watches, so the watcher also
// polls.
import system
import tasks
import unix { Change, ChangeKind, Watch }
import ./office { Office }

// Changes that come this close together share a round.
const gathering_time = 50ms

pub type Source = office | state | receipts(branch: Text)

pub type Wakeups {
  inotify: unix.Watcher?,
  // The ID of each source's watch, or none if the system refused one.
  watches: Map<Source, Int?> = Map(),
}

pub fn Wakeups.new() -> Wakeups {
  match Watch.open() {
    :ok(opened) => Wakeups { inotify: opened }
    :failed(cause) => {
      Log.line("inotify isn't available, so the folders are only polled: {cause}")
      Wakeups { inotify: none }
    }
  }
}

// Returns true if the watch is new. The folder then needs another look, for whatever arrived first.
pub fn Wakeups.watch(edit self, source: Source, folder: Path) -> Bool {
  if @watches.has(source) { return false }
  inotify = @inotify else return false
  match Watch.add(inotify, folder) {
    :ok(id) => @watches[source] = id
    :failed(cause) => {
      Log.line("{folder.display()} can't be watched, so it's only polled: {cause}")
      @watches[source] = none
    }
  }

  true
}

// The source's folder has been made again, so it needs a new watch.
pub fn Wakeups.forget(edit self, source: Source) { @watches.swap_remove(source) }

// Waits for a reason to start a round, for no longer than `limit`. Returns what happened to the
// head office's list meanwhile, in order.
pub fn Wakeups.wait(edit self, limit: Duration) -> List<ChangeKind> {
  var list_changes = List<ChangeKind>(), deadline = Clock.monotonic() + max(limit, gathering_time)
  while not tasks.is_canceled() and Clock.monotonic() < deadline {
    for change in @read(deadline - Clock.monotonic()) {
      if @is_about_list(change) { list_changes.push(change.kind) }
      if @is_news(change) { deadline = min(deadline, Clock.monotonic() + gathering_time) }
      if change.kind is :watch_ended { @watches.retain((_, id) => id != change.id) }
    }
  }

  list_changes
}

fn Wakeups.read(edit self, limit: Duration) -> List<Change> {
  inotify = @inotify else {
    _ = tasks.sleep(limit)
    return []
  }

  match tasks.limit_waits(limit, () => Watch.read(inotify)) {
    :ok(changes) => changes
    :timed_out | :canceled => []
    :failed(_) | :malformed => {
      Log.line("inotify has failed, so the folders are only polled")
      @inotify = none
      [Change { id: -1, kind: :events_lost }]
    }
  }
}

fn Wakeups.is_from(self, source: Source, change: Change) -> Bool {
  @watches.get(source) == some(change.id)
}

fn Wakeups.is_about_list(self, change: Change) -> Bool {
  change.kind is :events_lost
    or (@is_from(:office, change) and change.name == office.prices_name.bytes)
}

// Writing the status file isn't news, or each round would start another.
fn Wakeups.is_news(self, change: Change) -> Bool {
  match change.kind {
    :events_lost | :watch_ended => true
    :created | :closed_after_write | :moved_here => {
      name = system.decode_file_name(change.name)
      if @is_from(:office, change) {
        return name == office.prices_name or name == office.plan_name
      }

      not @is_from(:state, change) or name == office.ledger_name
    }
    :written | :metadata_changed | :moved_away | :removed | :unreadable => false
  }
}
