// Carries out errands, and notes in each branch's contact how its errand went.
part of fleet

// A list from the head office's archive, or why it couldn't be read.
type Stored = found(prices: List<u8>) | lost(reason: Text)

// How each part of an errand went, if it was tried.
data Report { newer: Outcome<()>?, otherwise: Outcome<()>?, ended: MonotonicTime }

fn Fleet.run_errands(edit self, errands: [Errand], saved: Ledger, archive: Archive) {
  // What's delivered is what an errand offers, with the bytes that its checksum names.
  claim before Branch.deliver(target, due, prices) {
    version.checksum_of(prices) == due.checksum
      and any errand in errands { errand.name == target.name and errand.offers(:list(due)) }
  }

  claim before Branch.point_to_own_copy(target, due) {
    any errand in errands { errand.name == target.name and errand.offers(:list(due)) }
  }

  claim before Branch.take_list_away(target) {
    any errand in errands { errand.name == target.name and errand.offers(:no_list) }
  }

  var lists = Map<Checksum, Stored>()
  for due in errands.flat_map(errand => errand.lists()) {
    invariant every checksum, stored in lists {
      if stored is :found(prices) { version.checksum_of(prices) == checksum }
    }

    if lists.has(due.checksum) { continue }
    lists[due.checksum] = Stored.found(archive.read(due.checksum)) catch e { :lost("{e}") }
  }

  reports = tasks.map(errands, max_tasks: max_visits, errand => @run_errand(errand, saved, lists))
  for index, errand in errands {
    note_report(edit @contacts[errand.name], errand, reports[index])
  }
}

fn Fleet.run_errand(self, errand: Errand, saved: Ledger, lists: Map<Checksum, Stored>) -> Report {
  var newer: Outcome<()>? = none
  if errand.newer_to_try() is some(list) { newer = @give(errand, list, saved, lists) }

  target = @branch(errand.name)
  otherwise: Outcome<()>? = match errand.otherwise {
    _ if newer is some(:done(_) | :no_answer) => none
    :list(good) => @give(errand, good, saved, lists)
    :no_list => visit(@timeouts.look, () => target.take_list_away())
    :as_it_is => none
  }

  Report { newer, otherwise, ended: Clock.monotonic() }
}

fn Fleet.give(
  self,
  errand: Errand,
  due: Version,
  saved: Ledger,
  lists: Map<Checksum, Stored>,
) -> Outcome<()> {
  target = @branch(errand.name)
  needs = errand.needs(saved)
  match lists[due.checksum] {
    :lost(reason) => match visit(@timeouts.copy_list, () => target.point_to_own_copy(due)) {
      :done(true) => :done(())
      :done(false) => :failed(reason)
      :failed(cause) => :failed(cause)
      :no_answer => :no_answer
    }
    :found(prices) => visit(@timeouts.copy_list, () => {
      target.deliver(due, prices)
      target.tidy(needs) catch e { Log.line("{errand.name}: can't remove old files: {e}") }
    })
  }
}

fn note_report(edit contact: Contact, errand: Errand, report: Report) {
  contact.mark_tried(report.ended)
  match report.newer {
    none => {}
    some(:done(_)) => {
      contact.mark_seen(errand.newer, has_list: true, report.ended)
      contact.mark_up_to_date()
    }
    some(:failed(reason)) => contact.mark_undelivered(reason)
    // The list that the branch has may go bad during the pause, and it then has to be restored.
    some(:no_answer) if errand.held is not none => {
      contact.mark_copy_hung(Clock.monotonic())
      Probes.start(errand.name)
    }
    some(:no_answer) => give_up_on(edit contact, errand.name)
  }

  match report.otherwise {
    none => {}
    some(:done(_)) => {
      contact.mark_seen(errand.otherwise.version(), has_list: true, report.ended)
      if errand.newer is none { contact.mark_up_to_date() }
    }
    some(:failed(reason)) => contact.mark_undelivered(reason)
    some(:no_answer) => give_up_on(edit contact, errand.name)
  }
}
