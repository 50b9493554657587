// The head office's folder.
//
//     waves.json             the plan
//     prices.csv             where the head office saves each list
//     status.txt             who has which version
//     state/ledger.json      the rollouts
//     state/lists/CHECKSUM   a copy of each list
import error
import io
import json
import system
import ./ledger { Ledger }
import ./plan { Plan }
import ./version { Checksum }

pub const plan_name = "waves.json"
pub const prices_name = "prices.csv"
pub const ledger_name = "ledger.json"

pub data Office { folder: Path }

pub fn Office.plan_file(self) -> Path { "{@folder}/{plan_name}" }
pub fn Office.prices_file(self) -> Path { "{@folder}/{prices_name}" }
pub fn Office.state_folder(self) -> Path { "{@folder}/state" }

fn Office.ledger_file(self) -> Path { "{@state_folder()}/{ledger_name}" }
fn Office.archive(self) -> Path { "{@state_folder()}/lists" }

// Makes the watcher's folders, and keeps other watchers out until the result is dropped.
pub fn Office.open_for_watcher(self) -> io.Lock {
  if not io.exists(@plan_file()) { fail io.error(@plan_file(), :missing) }
  io.make_folders(@archive())
  io.lock("{@state_folder()}/watcher.lock", 0s) catch io.Error { reason: :busy, .. } {
    fail error.other("another watcher is using this office")
  }
}

pub fn Office.read_plan(self) -> Plan {
  source = io.read(@plan_file())
  plan.parse(source) catch e { fail unreadable(plan_name, e) }
}

// Only a missing ledger is an empty one. Starting again over a damaged one would forget rollbacks.
pub fn Office.load_ledger(self) -> Ledger {
  source = io.read(@ledger_file()) catch io.Error { reason: :missing, .. } { return Ledger.new() }
  json.decode_saved<Ledger>(source) catch e { fail unreadable(ledger_name, e) }
}

// The watcher and the operator's commands take turns here. The result is durable when this returns.
//
// The save is skipped only if the ledger is still `last_saved`, which the caller itself saved. Any
// other that was loaded may not be durable, if an earlier save failed or was killed partway.
pub fn Office.change_ledger<E>(
  self,
  last_saved: read Ledger? = none,
  change: fn(edit Ledger) fails E,
) -> Ledger {
  _lock = io.lock("{@state_folder()}/", 30s)
  var changed = @load_ledger()
  is_as_saved = last_saved == changed
  change(edit changed)
  if not is_as_saved or last_saved != changed { io.save(@ledger_file(), json.encode(changed)) }
  changed
}

// The next round writes it again, so it needn't survive a power cut.
pub fn Office.save_status(self, page: Str) { io.save("{@folder}/status.txt", page, durable: false) }

pub fn Office.store_list(self, checksum: Checksum, prices: [u8]) {
  io.save("{@archive()}/{checksum}", prices)
}

pub fn Office.stored_list(self, checksum: Checksum) -> List<u8> {
  prices = io.read("{@archive()}/{checksum}")
  if version.checksum_of(prices) != checksum {
    fail error.other("state/lists/{checksum} is damaged")
  }

  prices
}

// This also clears away what a save that was killed left there.
pub fn Office.remove_lists_except(self, needed: Set<Text>) {
  for name in io.list_names(@archive()) {
    if not needed.has(name) { io.remove("{@archive()}/{name}", durable: false) }
  }
}

fn unreadable(name: Str, cause: json.Error) -> error.Error {
  error.other("{name}: {system.unquoted_line("{cause}")}")
}
