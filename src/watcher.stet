// The watcher works in rounds. Each reads the folders as they are, saves what that changes in the
// ledger, and only then writes to the branches. So a restart is just another round.
import tasks
import ./branch { Branch, Sighting }
import ./intake { Intake }
import ./ledger { Ledger }
import ./office { Office }
import ./plan { Plan }
import ./version { Checksum }
import ./wakeups { Wakeups }

pub data Settings { office: Office, branches: Path, poll: Duration, settle: Duration }

type Watcher {
  settings: Settings,
  ledger: Ledger,
  intake: Intake,
  wakeups: Wakeups,
  // The longest that the watcher may wait before its next round.
  pause: Duration = 0s,
}

// A list that's been copied to the archive, and the plan that it will follow.
data NewList { checksum: Checksum, plan: Plan }

pub fn run(settings: Settings) {
  _lock = settings.office.open_for_watcher()
  var watcher = Watcher {
    settings,
    ledger: settings.office.load_ledger(),
    intake: Intake(settings.office.prices_file(), settings.settle),
    wakeups: Wakeups.new(),
  }

  while not tasks.is_canceled() {
    watcher.pause = settings.poll
    _ = watcher.wakeups.watch(:office, settings.office.folder)
    watcher.round() catch e { Log.line("{e}") }
    for change in watcher.wakeups.wait(watcher.pause) { watcher.intake.notice(change) }
  }
}

fn Watcher.round(edit self) {
  // A list that can't be taken in mustn't hold up the rollouts that are under way.
  new_list = @take_in_list() catch e {
    Log.line("{e}")
    none
  }

  var sightings = Map<Text, Sighting>()
  for name in @ledger.branches() {
    each = Branch(@settings.branches, name)
    sightings[name] = each.look() catch _ { continue }
    if @wakeups.watch(:receipts(name), each.receipts_folder()) { @pause = 0s }
  }

  // Every receipt is in before a wave opens, so a rejection wins over acceptances beside it.
  var changed = copy @ledger
  for _, sighting in sightings {
    for receipt in sighting.receipts { changed.record(receipt) }
  }

  if new_list is some(list) { changed.add(list.checksum, list.plan) }
  changed.widen()
  if changed != @ledger {
    @settings.office.save_ledger(changed)
    @ledger = changed

    // A new list's plan may name branches that this round didn't look at.
    if new_list is not none { @pause = 0s }
  }

  for name, sighting in sightings {
    @serve(name, sighting) catch e { Log.line("{name}: {e}") }
  }
}

fn Watcher.take_in_list(edit self) -> NewList? {
  match @intake.look() {
    :nothing => none
    :unfinished(delay) => {
      @pause = min(@pause, delay)
      none
    }
    :saved(prices) => {
      checksum = version.checksum_of(prices)

      // A new list is offered in every round until it's seen here, so a failed save can't lose it.
      if @ledger.latest()?.checksum == checksum {
        @intake.mark_handled()
        return none
      }

      plan = @settings.office.read_plan()
      @settings.office.store_list(checksum, prices)
      NewList { checksum, plan }
    }
  }
}

fn Watcher.serve(self, name: Str, sighting: Sighting) {
  target = Branch(@settings.branches, name)
  match @ledger.due(name, sighting.held) {
    :list(due) => if sighting.held != due or not sighting.has_held_list {
      target.deliver(due, @settings.office.stored_list(due.checksum))
    }
    :no_list => if sighting.held is not none { target.take_list_away() }
    :as_it_is => {}
  }
}
