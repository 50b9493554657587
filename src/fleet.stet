// Visits all of the branches' folders side by side. Each may be a network mount that has hung, so
// other threads make the calls, and every visit has a time limit.
import cores
import io
import tasks
import ./branch { Branch, Sighting }
import ./contact { Contact }
import ./errand { Errand }
import ./ledger { Ledger }
import ./office { Office }
import ./past { Past }
import ./place { Place }
import ./plan { Count }
import ./probes { Probes }
import ./rollout { Receipt }
import ./version { Checksum, Version }

// A visit has a few files open, and this keeps them all well within the usual limit of 1,024.
const max_visits = 64

// README.md promises that no more branches than this get a new list between two reads of the
// receipts.
const promised_batch_size = 64

pub data Timeouts { look: Duration, copy_list: Duration }

pub type Fleet {
  folder: Path,
  timeouts: Timeouts,
  batch_size: Count,
  pub readonly contacts: Map<Text, Contact> = Map(),
  // A branch that hangs keeps its place, so that another name can't take over its receipts. One
  // that fails doesn't, since the numbers of a folder that's been unmounted are used again.
  places: Map<Text, Place> = Map(),
}

type Outcome<T> = done(T) | failed(reason: Text) | no_answer

pub fn Fleet.new(
  folder: Path,
  timeouts: Timeouts,
  batch_size: Count = promised_batch_size,
) -> Fleet {
  Fleet { folder, timeouts, batch_size }
}

pub fn Fleet.branch(self, name: Str) -> Branch { Branch(@folder, name) }

// Returns what's in the folder of each of these branches that's online, and has it to itself.
pub fn Fleet.look(edit self, names: [Text]) -> Map<Text, Sighting> {
  claim every name, sighting in result {
    every other, its_sighting in result {
      name == other or sighting.place.id != its_sighting.place.id
    }
  }

  @contacts = Map.of(names, name => (name, @contacts.get(name) else Contact.new()))
  planned = Set.of(names)
  @places.retain((name, _) => planned.has(name))
  asked = names.filter(name => {
    @contacts[name].may_be_visited(Clock.monotonic()) and not Probes.is_waiting_for(name)
  })

  outcomes = tasks.map(asked, max_tasks: max_visits, name => {
    target = @branch(name)
    (visit(@timeouts.look, () => target.look()), Clock.monotonic())
  })

  var sightings = Map<Text, Sighting>(), seen_at = Map<Text, MonotonicTime>()
  for index, (outcome, ended) in take outcomes {
    name = asked[index]
    seen_at[name] = ended
    match take outcome {
      :done(sighting) => sightings[name] = sighting
      :failed(reason) => {
        @places.swap_remove(name)
        @contacts[name].mark_failed(:offline(reason))
      }
      :no_answer => give_up_on(edit @contacts[name], name)
    }
  }

  for name, sighting in sightings {
    invariant every done, seen in sightings { _rest.has(done) or @places.get(done) == seen.place }

    @places[name] = sighting.place
  }

  clashes = place.clashes(@places, planned)
  prove every name, seen in sightings {
    every other, its in sightings {
      name == other or seen.place.id != its.place.id or clashes.has(name) or clashes.has(other)
    }
  }

  for name, sighting in sightings {
    edit contact = @contacts[name]
    match (clashes.get(name), sighting.pointer) {
      (some(other), _) => contact.mark_failed(:same_folder(other))
      (none, :unreadable(reason)) => contact.mark_failed(:not_updated(reason))
      (none, :readable(held, has_list)) => contact.mark_seen(held, has_list, seen_at[name])
    }
  }

  sightings.retain((name, _) => not clashes.has(name))
  sightings
}

pub data Recovery {
  // There's a line for each acceptance that doesn't count.
  problems: List<Text> = [],
  // These branches stopped answering while their lists were being read.
  hung: Set<Text> = Set(),
}

// Takes each retired list that a branch turns out to have accepted back into the archive. Where
// that can't be done, the acceptance is dropped from the receipts, or a rollback would wait forever
// for a list that nobody has.
pub fn Fleet.recover_lists(
  edit self,
  edit receipts: List<Receipt>,
  past: Past,
  source: Office,
) -> Recovery {
  late =
    receipts.filter(each => each.verdict is :accepted and past.awaits(each.branch, each.version))
  outcomes = tasks.map(late, max_tasks: max_visits, receipt => @recover_list(receipt, source))
  var recovery = Recovery {}, dropped = Set<Receipt>()
  for index, receipt in late {
    reason = match outcomes[index] {
      :done(true) => continue
      :done(false) => "there's no whole copy of that list"
      :failed(cause) => cause
      :no_answer => {
        give_up_on(edit @contacts[receipt.branch], receipt.branch)
        recovery.hung.add(receipt.branch)
        "its copy of that list took too long to read"
      }
    }

    dropped.add(receipt)
    recovery.problems.push(
      "{receipt.branch}'s acceptance of {receipt.version.number} doesn't count: {reason}"
    )
  }

  if not dropped.is_empty() { receipts.retain(each => not dropped.has(each)) }
  recovery
}

// The outcome is whether the archive then has the list.
fn Fleet.recover_list(self, receipt: Receipt, source: Office) -> Outcome<Bool> {
  (target, list) = (@branch(receipt.branch), receipt.version)
  if source.has_whole_list(list.checksum) { return :done(true) }
  match visit(@timeouts.copy_list, () => target.read_own_copy(list)) {
    :done(some(prices)) => {
      source.take_list_back(list.checksum, prices) catch e { return :failed(e.unquoted()) }
      :done(true)
    }
    :done(none) => :done(false)
    :failed(cause) => :failed(cause)
    :no_answer => :no_answer
  }
}

// Gives each branch that was seen the list that it's due. Returns false if some have to wait.
//
// A wide wave gets its list one batch in each round, so that an early rejection can stop the rest.
// A batch that reaches no branch doesn't count, and those that failed go to the back of the queue,
// so they can't keep the others waiting. Taking a branch off a bad list never waits.
pub fn Fleet.serve(
  edit self,
  saved: Ledger,
  sightings: Map<Text, Sighting>,
  source: Office,
) -> Bool {
  // Only a branch that was seen is given anything, and that's what it may have for what it held.
  claim before Fleet.run_errands(_, errands, _, _) {
    every errand in errands { is_called_for(errand, sightings, saved) }
  }

  // No more than a batch of branches are given other lists at once, unless they hold bad ones.
  claim before Fleet.run_errands(_, errands, _, _) {
    errands.count(errand => may_reach_further(errand, saved)) <= old @batch_size
  }

  needed = @find_errands(saved, sightings)
  urgent = needed.filter(errand => not errand.spreads_a_list(saved))
  queue = @in_turn(needed.filter(errand => errand.spreads_a_list(saved)))

  // Those that needn't wait go along with the first batch.
  var batch = queue.first_items(@batch_size)
  var waiting = queue[batch.size..]
  @run_errands(urgent + batch, saved, source)
  while not waiting.is_empty() {
    invariant every errand in waiting { is_called_for(errand, sightings, saved) }

    if @may_have_reached_any(batch) { return false }
    batch = waiting.first_items(@batch_size)
    waiting = waiting[batch.size..]
    @run_errands(batch, saved, source)
  }

  true
}

fn Fleet.find_errands(edit self, saved: Ledger, sightings: Map<Text, Sighting>) -> List<Errand> {
  claim every errand in result { is_called_for(errand, sightings, saved) }

  var errands = List<Errand>()
  for name, sighting in sightings {
    // What a branch is due depends on what it holds.
    :readable(held, has_list) = sighting.pointer else continue
    edit contact = @contacts[name]
    is_paused = contact.is_copying_paused(Clock.monotonic())
    errand = Errand.of(name, held, has_list, is_paused, saved) else {
      contact.mark_up_to_date()
      continue
    }

    if is_paused {
      contact.mark_undelivered("its last copy didn't finish in time")
    }

    if errand.has_something_to_try() { errands.push(errand) }
  }

  errands
}

// Those that haven't been tried come first, and then those that have waited longest for a retry.
fn Fleet.in_turn(self, errands: [Errand]) -> List<Errand> {
  now = Clock.monotonic()
  errands.sorted_by(errand => {
    tried_at = @contacts[errand.name].tried_at
    (tried_at is not none, tried_at else now)
  })
}

// A delivery can fail after it has changed `current`, so that has to be read again.
fn Fleet.may_have_reached_any(self, batch: [Errand]) -> Bool {
  if batch.any(errand => @contacts[errand.name].trouble is not some(:not_updated(_))) {
    return true
  }

  are_unchanged = tasks.map(batch, max_tasks: max_visits, errand => {
    target = @branch(errand.name)
    pointer = visit(@timeouts.look, () => target.pointer())
    pointer is :done(:readable(held, _)) and held == errand.held
  })

  are_unchanged.has(false)
}

spec fn may_reach_further(errand: Errand, saved: Ledger) -> Bool {
  not saved.holds_bad_list(errand.name, errand.held)
    and any list: Version { errand.offers(:list(list)) and errand.held != list }
}

spec fn is_called_for(errand: Errand, sightings: Map<Text, Sighting>, saved: Ledger) -> Bool {
  sightings.get(errand.name) is some(sighting)
    and sighting.pointer is :readable(held, _)
    and errand.held == held
    and errand.is_allowed(saved)
}

// A list from the head office's archive, or why it couldn't be read.
type Stored = found(prices: List<u8>) | lost(reason: Text)

// How each part of an errand went, if it was tried.
data Report { newer: Outcome<()>?, otherwise: Outcome<()>?, ended: MonotonicTime }

fn Fleet.run_errands(edit self, errands: [Errand], saved: Ledger, source: Office) {
  // What's delivered is what an errand offers, with the bytes that its checksum names.
  claim before Branch.deliver(target, due, prices) {
    version.checksum_of(prices) == due.checksum
      and any errand in errands { errand.name == target.name and errand.offers(:list(due)) }
  }

  claim before Branch.point_to_own_copy(target, due) {
    any errand in errands { errand.name == target.name and errand.offers(:list(due)) }
  }

  claim before Branch.take_list_away(target) {
    any errand in errands { errand.name == target.name and errand.offers(:no_list) }
  }

  var lists = Map<Checksum, Stored>()
  for due in errands.flat_map(errand => errand.lists()) {
    invariant every checksum, stored in lists {
      if stored is :found(prices) { version.checksum_of(prices) == checksum }
    }

    if lists.has(due.checksum) { continue }
    lists[due.checksum] = Stored.found(source.stored_list(due.checksum)) catch e { :lost("{e}") }
  }

  reports = tasks.map(errands, max_tasks: max_visits, errand => @run_errand(errand, saved, lists))
  for index, errand in errands {
    note_report(edit @contacts[errand.name], errand, reports[index])
  }
}

fn Fleet.run_errand(self, errand: Errand, saved: Ledger, lists: Map<Checksum, Stored>) -> Report {
  var newer: Outcome<()>? = none
  if errand.newer_to_try() is some(list) { newer = @give(errand, list, saved, lists) }

  target = @branch(errand.name)
  otherwise: Outcome<()>? = match errand.otherwise {
    _ if newer is some(:done(_) | :no_answer) => none
    :list(good) => @give(errand, good, saved, lists)
    :no_list => visit(@timeouts.look, () => target.take_list_away())
    :as_it_is => none
  }

  Report { newer, otherwise, ended: Clock.monotonic() }
}

fn Fleet.give(
  self,
  errand: Errand,
  due: Version,
  saved: Ledger,
  lists: Map<Checksum, Stored>,
) -> Outcome<()> {
  target = @branch(errand.name)
  needs = errand.needs(saved)
  match lists[due.checksum] {
    :lost(reason) => match visit(@timeouts.copy_list, () => target.point_to_own_copy(due)) {
      :done(true) => :done(())
      :done(false) => :failed(reason)
      :failed(cause) => :failed(cause)
      :no_answer => :no_answer
    }
    :found(prices) => visit(@timeouts.copy_list, () => {
      target.deliver(due, prices)
      target.tidy(needs) catch e { Log.line("{errand.name}: can't remove old files: {e}") }
    })
  }
}

fn note_report(edit contact: Contact, errand: Errand, report: Report) {
  contact.mark_tried(report.ended)
  match report.newer {
    none => {}
    some(:done(_)) => {
      contact.mark_seen(errand.newer, has_list: true, report.ended)
      contact.mark_up_to_date()
    }
    some(:failed(reason)) => contact.mark_undelivered(reason)
    // The list that the branch has may go bad during the pause, and it then has to be restored.
    some(:no_answer) if errand.held is not none => {
      contact.mark_copy_hung(Clock.monotonic())
      Probes.start(errand.name)
    }
    some(:no_answer) => give_up_on(edit contact, errand.name)
  }

  match report.otherwise {
    none => {}
    some(:done(_)) => {
      contact.mark_seen(errand.otherwise.version(), has_list: true, report.ended)
      if errand.newer is none { contact.mark_up_to_date() }
    }
    some(:failed(reason)) => contact.mark_undelivered(reason)
    some(:no_answer) => give_up_on(edit contact, errand.name)
  }
}

fn give_up_on(edit contact: Contact, name: Str) {
  contact.mark_hung(Clock.monotonic())
  Probes.start(name)
}

// A call that's given up on may still take effect later. The next look finds that, and mends it.
fn visit<T: Owned>(limit: Duration, work: concurrent fn() -> T fails io.Error) -> Outcome<T> {
  Outcome.done(tasks.limit_waits(limit, () => cores.without_blocking(work))) catch e {
    match e {
      cores.Interrupted(_) => :no_answer
      io.Error(cause) => :failed(cause.unquoted())
    }
  }
}
