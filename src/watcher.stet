// The watcher works in rounds. Each reads the folders as they are, saves what that changes in the
// ledger, and only then writes to the branches. So a restart is just another round.
import io
import tasks
import ./branch { Branch, Sighting }
import ./ledger { Ledger }
import ./office { Office }
import ./version

pub data Settings { office: Office, branches: Path, poll: Duration }

type Watcher { settings: Settings, ledger: Ledger }

pub fn run(settings: Settings) {
  _lock = settings.office.open_for_watcher()
  var watcher = Watcher { settings, ledger: settings.office.load_ledger() }
  loop {
    watcher.round() catch e { Log.line("{e}") }
    if tasks.sleep(settings.poll) is not :woke { return }
  }
}

fn Watcher.round(edit self) {
  var sightings = Map<Text, Sighting>()
  for name in @ledger.branches() {
    sightings[name] = Branch(@settings.branches, name).look() catch _ { continue }
  }

  // Every receipt is in before a wave opens, so a rejection wins over acceptances that came with
  // it.
  var changed = copy @ledger
  for _, sighting in sightings {
    for receipt in sighting.receipts { changed.record(receipt) }
  }

  @add_new_list(edit changed) catch e { Log.line("{e}") }
  changed.widen()
  if changed != @ledger {
    @settings.office.save_ledger(changed)
    @ledger = changed
  }

  for name, sighting in sightings {
    @serve(name, sighting) catch e { Log.line("{name}: {e}") }
  }
}

fn Watcher.add_new_list(self, edit changed: Ledger) {
  prices = io.read(@settings.office.prices_file()) catch io.Error { reason: :missing, .. } {
    return
  }

  checksum = version.checksum_of(prices)
  if changed.latest()?.checksum == checksum { return }
  plan = @settings.office.read_plan()
  @settings.office.store_list(checksum, prices)
  changed.add(checksum, plan)
}

fn Watcher.serve(self, name: Str, sighting: Sighting) {
  target = Branch(@settings.branches, name)
  match @ledger.due(name, sighting.held) {
    :list(due) => if sighting.held != due or not sighting.has_held_list {
      target.deliver(due, @settings.office.stored_list(due.checksum))
    }
    :no_list => if sighting.held is not none { target.take_list_away() }
    :as_it_is => {}
  }
}
