// Decides which branches are served in this round, and which wait for a later batch.
part of fleet

// README.md promises that no more branches than this get a new list between two reads of the
// receipts.
const promised_batch_size = 64

// Gives each branch that was seen the list that it's due. Returns false if some have to wait.
//
// A wide wave gets its list one batch in each round, so that an early rejection can stop the rest.
// A batch that reaches no branch doesn't count, and those that failed go to the back of the queue,
// so they can't keep the others waiting. Taking a branch off a bad list never waits.
pub fn Fleet.serve(
  edit self,
  saved: Ledger,
  sightings: Map<Text, Sighting>,
  archive: Archive,
) -> Bool {
  // Only a branch that was seen is given anything, and that's what it may have for what it held.
  claim before Fleet.run_errands(_, errands, _, _) {
    every errand in errands { is_called_for(errand, sightings, saved) }
  }

  // No more than a batch of branches are given other lists at once, unless they hold bad ones.
  claim before Fleet.run_errands(_, errands, _, _) {
    errands.count(errand => may_reach_further(errand, saved)) <= old @batch_size
  }

  needed = @find_errands(saved, sightings)
  urgent = needed.filter(errand => not errand.spreads_a_list(saved))
  queue = @in_turn(needed.filter(errand => errand.spreads_a_list(saved)))

  // Those that needn't wait go along with the first batch.
  var batch = queue.first_items(@batch_size)
  var waiting = queue[batch.size..]
  @run_errands(urgent + batch, saved, archive)
  while not waiting.is_empty() {
    invariant every errand in waiting { is_called_for(errand, sightings, saved) }

    if @may_have_reached_any(batch) { return false }
    batch = waiting.first_items(@batch_size)
    waiting = waiting[batch.size..]
    @run_errands(batch, saved, archive)
  }

  true
}

spec fn is_called_for(errand: Errand, sightings: Map<Text, Sighting>, saved: Ledger) -> Bool {
  sightings.get(errand.name) is some(sighting)
    and sighting.pointer is :readable(held, _)
    and errand.held == held
    and errand.is_allowed(saved)
}

spec fn may_reach_further(errand: Errand, saved: Ledger) -> Bool {
  not saved.holds_bad_list(errand.name, errand.held)
    and any list: Version { errand.offers(:list(list)) and errand.held != list }
}

fn Fleet.find_errands(edit self, saved: Ledger, sightings: Map<Text, Sighting>) -> List<Errand> {
  claim every errand in result { is_called_for(errand, sightings, saved) }

  var errands = List<Errand>()
  for name, sighting in sightings {
    // What a branch is due depends on what it holds.
    :readable(held, has_list) = sighting.pointer else continue
    edit contact = @contacts[name]
    is_paused = contact.is_copying_paused(Clock.monotonic())
    errand = Errand.of(name, held, has_list, is_paused, saved) else {
      contact.mark_up_to_date()
      continue
    }

    if is_paused {
      contact.mark_undelivered("its last copy didn't finish in time")
    }

    if errand.has_something_to_try() { errands.push(errand) }
  }

  errands
}

// Those that haven't been tried come first, and then those that have waited longest for a retry.
fn Fleet.in_turn(self, errands: [Errand]) -> List<Errand> {
  now = Clock.monotonic()
  errands.sorted_by(errand => {
    tried_at = @contacts[errand.name].tried_at
    (tried_at is not none, tried_at else now)
  })
}

// A delivery can fail after it has changed `current`, so that has to be read again.
fn Fleet.may_have_reached_any(self, batch: [Errand]) -> Bool {
  if batch.any(errand => @contacts[errand.name].trouble is not some(:not_updated(_))) {
    return true
  }

  are_unchanged = tasks.map(batch, max_tasks: max_visits, errand => {
    target = @branch(errand.name)
    pointer = visit(@timeouts.look, () => target.pointer())
    pointer is :done(:readable(held, _)) and held == errand.held
  })

  are_unchanged.has(false)
}
