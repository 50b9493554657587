// Chooses what to try at a branch that doesn't have what it's due. Nothing here touches a folder.
import ./branch { Needs }
import ./ledger { Due, Ledger }
import ./version { Version }

pub data Errand {
  name: Text,
  held: Version?,
  // The list that the branch is due, if that's newer than its last good one. It's tried first.
  newer: Version?,
  // A copy has hung there lately, so the newer list has to wait.
  is_paused: Bool,
  // What the branch gets unless it gets a newer list. That's its last good list, or no list if it
  // has none. One that's waiting for a newer list on a good one stays as it is.
  otherwise: Due,
}

// Returns none if the branch needs nothing.
pub fn Errand.of(
  name: Str,
  held: Version?,
  has_list: Bool,
  is_paused: Bool,
  saved: Ledger,
) -> Errand? {
  claim if result is some(errand) {
    errand.name == name and errand.held == held and errand.is_allowed(saved)
  }

  // A branch is only left alone if it has what it's due.
  claim (result is none) == match saved.due(name, held) {
    :list(due) => held == due and has_list
    :no_list => held is none
    :as_it_is => true
  }

  claim if result is some(errand) and not is_paused { errand.offers(saved.due(name, held)) }

  // Whatever else can't be delivered, a branch on a bad list is offered its last good one.
  claim if saved.holds_bad_list(name, held) {
    result is some(errand) and is_last_good(errand.otherwise, name, saved)
  }

  (newer, otherwise): (Version?, Due) = match saved.due(name, held) {
    :as_it_is => return none
    :no_list if held is none => return none
    :list(due) if held == due and has_list => return none
    :no_list => (none, :no_list)
    :list(due) if due == saved.last_good(name) => (none, :list(due))
    :list(due) => (due, stopgap(name, held, saved))
  }

  Errand { name, held, newer, is_paused, otherwise }
}

// The branch gets what it's due, or its last good list in place of a bad one.
pub spec fn Errand.is_allowed(self, saved: Ledger) -> Bool {
  due = saved.due(@name, @held)
  list = @newer else return @otherwise == due and due is not :as_it_is
  due == :list(list)
    and (@otherwise is :as_it_is
      or (saved.holds_bad_list(@name, @held) and is_last_good(@otherwise, @name, saved)))
}

// The errand may try this change.
pub spec fn Errand.offers(self, change: Due) -> Bool {
  change == @otherwise or (change is :list(list) and @newer == list and not @is_paused)
}

spec fn is_last_good(change: Due, name: Str, saved: Ledger) -> Bool {
  match change {
    :list(list) => saved.last_good(name) == list
    :no_list => saved.last_good(name) is none
    :as_it_is => false
  }
}

// What a branch gets while the newer list that it's due can't be delivered.
fn stopgap(name: Str, held: Version?, saved: Ledger) -> Due {
  if not saved.holds_bad_list(name, held) { return :as_it_is }
  if saved.last_good(name) is some(good) { :list(good) } else { :no_list }
}

pub fn Errand.newer_to_try(self) -> Version? {
  if @is_paused { none } else { @newer }
}

pub fn Errand.has_something_to_try(self) -> Bool {
  @newer_to_try() is not none or @otherwise is not :as_it_is
}

// The lists that it may have to copy.
pub fn Errand.lists(self) -> List<Version> {
  [@newer_to_try(), @otherwise.version()].filter_map(each => each)
}

// Returns whether it would move a branch from a list that may stay to another, which is what has to
// wait for a batch. The numbers say nothing of which is newer, since a new ledger begins them
// again.
pub fn Errand.spreads_a_list(self, saved: Ledger) -> Bool {
  due = @newer else @otherwise.version()
  due is not none and due != @held and not saved.holds_bad_list(@name, @held)
}

// What has to stay in the branch's folder after a delivery. Its system may still be reading the
// list that it held.
pub fn Errand.needs(self, saved: Ledger) -> Needs {
  lists = [@newer, @held, saved.last_good(@name)].filter_map(each => each)
  rejectable = saved.past.good_for(@name)
  awaited = rejectable.filter(list => saved.past.awaits(@name, list))
  Needs { lists, retired: saved.retired, rejectable, awaited }
}
