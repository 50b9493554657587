// Reading and saving state/ledger.json, and noticing when it's been lost.
part of office

// The watcher's own copy of the ledger. One on the disk that lacks any of it is an old backup.
pub data Known {
  ledger: Ledger,
  // The watcher saved this itself. One that it only loaded may not be durable, if an earlier save
  // failed or was killed partway.
  is_saved: Bool,
}

// Going on without the ledger would forget every rollback and every branch's last good list.
pub type LostLedger = missing | damaged(cause: Text) | outdated | no_folder | only_rescued

const how_to_go_on: LogLine = "rename state/ledger.rescued.json to ledger.json"

pub LostLedger is Shown {
  fn text(self) -> LogLine {
    match self {
      :missing => "state/ledger.json is missing, though state/lists has lists"
      :damaged(cause) => "state/ledger.json is damaged: {system.unquoted_line(cause)}"
      :outdated => "state/ledger.json has lost what the watcher saved there"
      :no_folder => "state/ledger.json is missing, and so is its folder"
      :only_rescued => "state/ledger.json is missing. To go on, {how_to_go_on}"
    }
  }
}

// What was there in the ledger's place.
type Found = ledger(Ledger) | damaged(cause: Text) | no_file | no_folder

fn Office.ledger_file(self) -> Path { "{@state_folder()}/{ledger_name}" }
fn Office.rescued_file(self) -> Path { "{@state_folder()}/{rescued_name}" }

// Only this decides that the ledger is lost. An office may be without one only if nothing shows
// that it has ever released a list.
fn Office.fail_if_lost(self, found: Found, known: read Known?) {
  match found {
    :ledger(loaded) => if is_outdated(loaded, known) { fail LostLedger.outdated }
    :damaged(cause) => fail LostLedger.damaged(cause)
    :no_file => {
      if @archive().has_lists() { fail LostLedger.missing }
      if is_outdated(Ledger.new(), known) { fail LostLedger.outdated }
      if io.exists(@rescued_file()) { fail LostLedger.only_rescued }
    }
    // A command can't tell this from an office where no watcher has run.
    :no_folder => if known is not none { fail LostLedger.no_folder }
  }
}

fn is_outdated(loaded: Ledger, known: read Known?) -> Bool {
  known is some(earlier) and not loaded.remembers(earlier.ledger)
}

pub fn Office.load_ledger(self, known: read Known? = none) -> Ledger {
  found = @find_ledger()
  @fail_if_lost(found, known)
  if take found is :ledger(loaded) { loaded } else { Ledger.new() }
}

fn Office.find_ledger(self) -> Found {
  source = io.read(@ledger_file()) catch io.Error { reason: :missing, .. } { return :no_file }
  Found.ledger(json.decode_saved<Ledger>(source)) catch e { :damaged("{e}") }
}

// The watcher and the operator's commands take turns here. The result is durable when this returns,
// since the save is skipped only if the caller itself saved the same ledger.
pub fn Office.change_ledger<E>(
  self,
  known: read Known? = none,
  change: fn(edit Ledger) fails E,
) -> Ledger {
  claim if succeeds {
    (known is some(earlier) and earlier.is_saved and earlier.ledger == result)
      or (last Office.save_ledger(_, written) returned _ and identical(written, result))
  } except [change]

  _lock = io.lock("{@state_folder()}/", 30s) catch e {
    if e.reason is :missing | :not_folder { @fail_if_lost(:no_folder, known) }
    fail e
  }

  var changed = @load_ledger(known)
  was_as_saved = is_as_saved(changed, known)
  change(edit changed)
  if not was_as_saved or not is_as_saved(changed, known) { @save_ledger(changed) }
  changed
}

fn is_as_saved(loaded: Ledger, known: read Known?) -> Bool {
  known is some(earlier) and earlier.is_saved and earlier.ledger == loaded
}

fn Office.save_ledger(self, changed: Ledger) {
  claim if succeeds { io.save(durable: true) returned _ }

  io.save(@ledger_file(), json.encode(changed))
  @remove_rescued_if_in(changed) catch e { Log.line("{rescued_name} can't be cleared away: {e}") }
}

// Call this before a list from prices.csv is archived. A list without a ledger means that the
// ledger was lost, so a crash mustn't leave one.
pub fn Office.save_ledger_before_first_list(self) {
  if not @archive().has_lists() {
    _ = @change_ledger(change: (edit _) => {})
  }
}

// Saves the watcher's copy, and returns what the operator should do. It doesn't replace the ledger,
// since the one that was lost may have had an order that the watcher hadn't read yet.
pub fn Office.rescue_ledger(self, known: Known) -> Text {
  io.save(@rescued_file(), json.encode(known.ledger)) catch e {
    return "Leave the watcher running, since it can't save its own copy yet: {e}"
  }

  "To go on from the watcher's own copy, {how_to_go_on}"
}

// A copy that the ledger has caught up with would only go stale, and might later undo a rollback.
fn Office.remove_rescued_if_in(self, saved: Ledger) {
  source = io.read(@rescued_file()) catch io.Error { reason: :missing, .. } { return }
  if saved.remembers(json.decode_saved<Ledger>(source)) { io.remove(@rescued_file()) }
}
