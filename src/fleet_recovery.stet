// Gets back the retired lists that branches turn out to have accepted.
part of fleet

pub data Recovery {
  // There's a line for each acceptance that doesn't count.
  problems: List<Text> = [],
  // These branches stopped answering while their lists were being read.
  hung: Set<Text> = Set(),
}

// Takes each retired list that a branch turns out to have accepted back into the archive. Where
// that can't be done, the acceptance is dropped from the receipts, or a rollback would wait forever
// for a list that nobody has.
pub fn Fleet.recover_lists(
  edit self,
  edit receipts: List<Receipt>,
  past: Past,
  archive: Archive,
) -> Recovery {
  late =
    receipts.filter(each => each.verdict is :accepted and past.awaits(each.branch, each.version))
  outcomes = tasks.map(late, max_tasks: max_visits, receipt => @recover_list(receipt, archive))
  var recovery = Recovery {}, dropped = Set<Receipt>()
  for index, receipt in late {
    reason = match outcomes[index] {
      :done(true) => continue
      :done(false) => "there's no whole copy of that list"
      :failed(cause) => cause
      :no_answer => {
        give_up_on(edit @contacts[receipt.branch], receipt.branch)
        recovery.hung.add(receipt.branch)
        "its copy of that list took too long to read"
      }
    }

    dropped.add(receipt)
    recovery.problems.push(
      "{receipt.branch}'s acceptance of {receipt.version.number} doesn't count: {reason}"
    )
  }

  if not dropped.is_empty() { receipts.retain(each => not dropped.has(each)) }
  recovery
}

// The outcome is whether the archive then has the list.
fn Fleet.recover_list(self, receipt: Receipt, archive: Archive) -> Outcome<Bool> {
  (target, list) = (@branch(receipt.branch), receipt.version)
  if archive.has_whole_list(list.checksum) { return :done(true) }
  match visit(@timeouts.copy_list, () => target.read_own_copy(list)) {
    :done(some(prices)) => {
      archive.store(list.checksum, prices) catch e { return :failed(e.unquoted()) }
      :done(true)
    }
    :done(none) => :done(false)
    :failed(cause) => :failed(cause)
    :no_answer => :no_answer
  }
}
