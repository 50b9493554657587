// Visits all of the branches' folders side by side. Each may be a network mount that has hung, so
// other threads make the calls, and every visit has a time limit. This file looks at the folders,
// and its parts act on what was seen.
part fleet_recovery, fleet_batches, fleet_delivery

import cores
import io
import tasks
import ./archive { Archive }
import ./branch { Branch, Sighting }
import ./contact { Contact }
import ./errand { Errand }
import ./ledger { Ledger }
import ./past { Past }
import ./place { Place }
import ./plan { Count }
import ./probes { Probes }
import ./rollout { Receipt }
import ./version { Checksum, Version }

// A visit has a few files open, and this keeps them all well within the usual limit of 1,024.
const max_visits = 64

pub data Timeouts { look: Duration, copy_list: Duration }

pub type Fleet {
  folder: Path,
  timeouts: Timeouts,
  batch_size: Count,
  pub readonly contacts: Map<Text, Contact> = Map(),
  // A branch that hangs keeps its place, so that another name can't take over its receipts. One
  // that fails doesn't, since the numbers of a folder that's been unmounted are used again.
  places: Map<Text, Place> = Map(),
}

type Outcome<T> = done(T) | failed(reason: Text) | no_answer

pub fn Fleet.new(
  folder: Path,
  timeouts: Timeouts,
  batch_size: Count = promised_batch_size,
) -> Fleet {
  Fleet { folder, timeouts, batch_size }
}

pub fn Fleet.branch(self, name: Str) -> Branch { Branch(@folder, name) }

// Returns what's in the folder of each of these branches that's online, and has it to itself.
pub fn Fleet.look(edit self, names: [Text]) -> Map<Text, Sighting> {
  claim every name, sighting in result {
    every other, its_sighting in result {
      name == other or sighting.place.id != its_sighting.place.id
    }
  }

  @contacts = Map.of(names, name => (name, @contacts.get(name) else Contact.new()))
  planned = Set.of(names)
  @places.retain((name, _) => planned.has(name))
  asked = names.filter(name => {
    @contacts[name].may_be_visited(Clock.monotonic()) and not Probes.is_waiting_for(name)
  })

  outcomes = tasks.map(asked, max_tasks: max_visits, name => {
    target = @branch(name)
    (visit(@timeouts.look, () => target.look()), Clock.monotonic())
  })

  var sightings = Map<Text, Sighting>(), seen_at = Map<Text, MonotonicTime>()
  for index, (outcome, ended) in take outcomes {
    name = asked[index]
    seen_at[name] = ended
    match take outcome {
      :done(sighting) => sightings[name] = sighting
      :failed(reason) => {
        @places.swap_remove(name)
        @contacts[name].mark_failed(:offline(reason))
      }
      :no_answer => give_up_on(edit @contacts[name], name)
    }
  }

  for name, sighting in sightings {
    invariant every done, seen in sightings { _rest.has(done) or @places.get(done) == seen.place }

    @places[name] = sighting.place
  }

  clashes = place.clashes(@places, planned)
  prove every name, seen in sightings {
    every other, its in sightings {
      name == other or seen.place.id != its.place.id or clashes.has(name) or clashes.has(other)
    }
  }

  for name, sighting in sightings {
    edit contact = @contacts[name]
    match (clashes.get(name), sighting.pointer) {
      (some(other), _) => contact.mark_failed(:same_folder(other))
      (none, :unreadable(reason)) => contact.mark_failed(:not_updated(reason))
      (none, :readable(held, has_list)) => contact.mark_seen(held, has_list, seen_at[name])
    }
  }

  sightings.retain((name, _) => not clashes.has(name))
  sightings
}

fn give_up_on(edit contact: Contact, name: Str) {
  contact.mark_hung(Clock.monotonic())
  Probes.start(name)
}

// A call that's given up on may still take effect later. The next look finds that, and mends it.
fn visit<T: Owned>(limit: Duration, work: concurrent fn() -> T fails io.Error) -> Outcome<T> {
  Outcome.done(tasks.limit_waits(limit, () => cores.without_blocking(work))) catch e {
    match e {
      cores.Interrupted(_) => :no_answer
      io.Error(cause) => :failed(cause.unquoted())
    }
  }
}
