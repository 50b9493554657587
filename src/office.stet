// The head office's folder.
//
//     waves.json                  the plan
//     prices.csv                  where the head office saves each list
//     status.txt                  who has which version
//     state/ledger.json           the rollouts
//     state/ledger.rescued.json   the watcher's own copy of them, if that file was lost
//     state/lists/CHECKSUM        a copy of each list
part office_ledger

import error
import file_details
import io
import json
import system
import ./archive { Archive }
import ./ledger { Ledger }
import ./plan { Plan }

pub const plan_name = "waves.json"
pub const prices_name = "prices.csv"
pub const ledger_name = "ledger.json"
const rescued_name = "ledger.rescued.json"

pub data Office { folder: Path }

// Every path in the office starts here. The name goes in as data, so no link can lead out.
fn Office.path(self, name: Str) -> Path { "{@folder}/{name}" }

pub fn Office.plan_file(self) -> Path { @path(plan_name) }
pub fn Office.prices_file(self) -> Path { @path(prices_name) }
pub fn Office.state_folder(self) -> Path { @path("state") }

// The same file as `prices_file`, by a name that isn't a link.
pub fn Office.real_prices_file(self) -> Path {
  file_details.resolve_inside(@folder, prices_name, :follow)
}

fn Office.lock_file(self) -> Path { "{@state_folder()}/watcher.lock" }

pub fn Office.archive(self) -> Archive { Archive { folder: "{@state_folder()}/lists" } }

// Makes state/ and state/lists, unless the landmark is missing, which means that this may not be
// the office at all.
pub fn Office.make_state_folders(self, landmark: Path) {
  if not io.exists(landmark) { fail io.error(landmark, :missing) }
  io.make_folders(@archive().folder)
}

pub fn Office.has_lock_file(self) -> Bool { io.exists(@lock_file()) }

// Keeps other watchers out until the result is dropped.
pub fn Office.lock_out_watchers(self) -> io.Lock {
  io.lock(@lock_file(), 0s) catch io.Error { reason: :busy, .. } {
    fail error.other("another watcher is using this office")
  }
}

pub fn Office.read_plan(self) -> Plan {
  source = io.read(@plan_file())
  plan.parse(source) catch e {
    fail error.other("{plan_name}: {system.unquoted_line("{e}")}")
  }
}

// The next round writes it again, so it needn't survive a power cut.
pub fn Office.save_status(self, page: Str) { io.save(@path("status.txt"), page, durable: false) }
