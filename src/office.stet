// The head office's folder.
//
//     waves.json                  the plan
//     prices.csv                  where the head office saves each list
//     status.txt                  who has which version
//     state/ledger.json           the rollouts
//     state/ledger.rescued.json   the watcher's own copy of them, if that file was lost
//     state/lists/CHECKSUM        a copy of each list
import error
import file_details
import io
import json
import system
import ./archive { Archive }
import ./ledger { Ledger }
import ./plan { Plan }

pub const plan_name = "waves.json"
pub const prices_name = "prices.csv"
pub const ledger_name = "ledger.json"
pub const rescued_name = "ledger.rescued.json"

pub data Office { folder: Path }

// Going on without the ledger would forget every rollback and every branch's last good list.
pub type LostLedger = missing | damaged(cause: Text) | outdated | no_folder | only_rescued

pub LostLedger is Shown {
  fn text(self) -> LogLine {
    match self {
      :missing => "state/ledger.json is missing, though state/lists has lists"
      :damaged(cause) => "state/ledger.json is damaged: {system.unquoted_line(cause)}"
      :outdated => "state/ledger.json has lost what the watcher saved there"
      :no_folder => "state/ledger.json is missing, and so is its folder"
      :only_rescued =>
        "state/ledger.json is missing. To go on, rename state/ledger.rescued.json to ledger.json"
    }
  }
}

// Every path in the office starts here. The name goes in as data, so no link can lead out.
fn Office.path(self, name: Str) -> Path { "{@folder}/{name}" }

pub fn Office.plan_file(self) -> Path { @path(plan_name) }
pub fn Office.prices_file(self) -> Path { @path(prices_name) }
pub fn Office.state_folder(self) -> Path { @path("state") }

// The same file as `prices_file`, by a name that isn't a link.
pub fn Office.real_prices_file(self) -> Path {
  file_details.resolve_inside(@folder, prices_name, :follow)
}

fn Office.ledger_file(self) -> Path { "{@state_folder()}/{ledger_name}" }
fn Office.rescued_file(self) -> Path { "{@state_folder()}/{rescued_name}" }
fn Office.lock_file(self) -> Path { "{@state_folder()}/watcher.lock" }

pub fn Office.archive(self) -> Archive { Archive { folder: "{@state_folder()}/lists" } }

// Makes the watcher's folders, and keeps other watchers out until the result is dropped.
pub fn Office.open_for_watcher(self) -> io.Lock {
  if not io.exists(@plan_file()) { fail io.error(@plan_file(), :missing) }
  io.make_folders(@archive().folder)
  @lock_out_watchers()
}

// Makes again whichever of those has been lost, and returns the lock if that's new.
pub fn Office.reopen_for_watcher(self) -> io.Lock? {
  if not io.exists(@archive().folder) {
    // An office that has gone may be a mount, and its state may come back with it.
    if not io.exists(@folder) { fail io.error(@folder, :missing) }
    io.make_folders(@archive().folder)
  }

  if io.exists(@lock_file()) { none } else { @lock_out_watchers() }
}

fn Office.lock_out_watchers(self) -> io.Lock {
  io.lock(@lock_file(), 0s) catch io.Error { reason: :busy, .. } {
    fail error.other("another watcher is using this office")
  }
}

pub fn Office.read_plan(self) -> Plan {
  source = io.read(@plan_file())
  plan.parse(source) catch e {
    fail error.other("{plan_name}: {system.unquoted_line("{e}")}")
  }
}

// `known` is a ledger that was there earlier, so that an old backup isn't taken for the latest.
pub fn Office.load_ledger(self, known: read Ledger? = none) -> Ledger {
  found = @read_ledger()
  is_missing = found is none
  loaded = found else Ledger.new()
  if known is some(earlier) and not loaded.remembers(earlier) { fail LostLedger.outdated }
  if is_missing and io.exists(@rescued_file()) { fail LostLedger.only_rescued }
  loaded
}

// Only an office that has never archived a list may be without a ledger.
fn Office.read_ledger(self) -> Ledger? {
  source = io.read(@ledger_file()) catch io.Error { reason: :missing, .. } {
    if @archive().has_lists() { fail LostLedger.missing }
    return none
  }

  json.decode_saved<Ledger>(source) catch e { fail LostLedger.damaged("{e}") }
}

// This doesn't replace the ledger, since the one that was lost may have had an order that the
// watcher hadn't read yet. That's for the operator to judge.
pub fn Office.rescue_ledger(self, known: Ledger) { io.save(@rescued_file(), json.encode(known)) }

// A copy that the ledger has caught up with would only go stale, and might later undo a rollback.
fn Office.remove_rescued_if_in(self, saved: Ledger) {
  source = io.read(@rescued_file()) catch io.Error { reason: :missing, .. } { return }
  if saved.remembers(json.decode_saved<Ledger>(source)) { io.remove(@rescued_file()) }
}

// The watcher and the operator's commands take turns here. The result is durable when this returns.
//
// The save is skipped only if the ledger is still `known`, and the caller itself saved that. Any
// other that was loaded may not be durable, if an earlier save failed or was killed partway.
pub fn Office.change_ledger<E>(
  self,
  known: read Ledger? = none,
  has_saved_known: Bool = false,
  change: fn(edit Ledger) fails E,
) -> Ledger {
  claim if succeeds {
    (has_saved_known and known == result)
      or (last Office.save_ledger(_, written) returned _ and identical(written, result))
  } except [change]

  _lock = io.lock("{@state_folder()}/", 30s) catch e {
    if known is not none and e.reason is :missing | :not_folder { fail LostLedger.no_folder }
    fail e
  }

  var changed = @load_ledger(known)
  is_as_saved = has_saved_known and known == changed
  change(edit changed)
  if not is_as_saved or known != changed { @save_ledger(changed) }
  changed
}

fn Office.save_ledger(self, changed: Ledger) {
  claim if succeeds { io.save(durable: true) returned _ }

  io.save(@ledger_file(), json.encode(changed))
  @remove_rescued_if_in(changed) catch e { Log.line("{rescued_name} can't be cleared away: {e}") }
}

// Call this before a list from prices.csv is archived. A list without a ledger means that the
// ledger was lost, so a crash mustn't leave one.
pub fn Office.save_ledger_before_first_list(self) {
  if not @archive().has_lists() {
    _ = @change_ledger(change: (edit _) => {})
  }
}

// The next round writes it again, so it needn't survive a power cut.
pub fn Office.save_status(self, page: Str) { io.save(@path("status.txt"), page, durable: false) }
