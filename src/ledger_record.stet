// Records what happens to the rollouts: new lists, receipts, orders, trials and waves.
part of ledger

// Starts a list at the first wave. From now on, no earlier list widens.
pub fn Ledger.add(edit self, checksum: Checksum, plan: Plan, now: Moment) {
  claim @has_added(old self, checksum, none, plan, now)
  claim every other: Checksum { @is_new(other) == (other != checksum) }

  @rollouts.push(Rollout.new(@next_version(checksum), plan, now))
}

// This list has been started on this plan, and nothing else has changed. Only a reissue is given an
// original.
spec fn Ledger.has_added(
  self,
  before: Ledger,
  checksum: Checksum,
  original: Int?,
  plan: Plan,
  now: Moment,
) -> Bool {
  added = @rollouts.last() else return false
  added.version.checksum == checksum
    and added.original() == (original else added.version.number)
    and added.is_start_of(plan, now)
    and identical(@rollouts[..@rollouts.size - 1], before.rollouts)
    and @has_same_past(before)
}

// Nothing has changed about the versions that were retired.
spec fn Ledger.has_same_past(self, before: Ledger) -> Bool {
  @retired == before.retired and identical(@past, before.past)
}

fn Ledger.next_version(self, checksum: Checksum) -> Version {
  Version { number: @retired + @rollouts.size + 1, checksum }
}

pub fn Ledger.record(edit self, receipt: Receipt) {
  // A receipt changes nothing about any other version, unless it rolls back a reissue of that.
  claim @rollouts.size == (old @rollouts).size
  claim every index, before in old @rollouts {
    if before.version != receipt.version {
      identical(@rollouts[index], before)
        or @rollouts[index].has_gone_back_with(before, receipt.version.number)
    }
  }

  // It's counted by the one that it names.
  claim @has_counted(old self, [receipt])

  // No branch would go back to a list that it has rejected, however old that is.
  claim if receipt.verdict is :rejected(_) { @last_good(receipt.branch) != receipt.version }

  // Nor would it go back past one that it has accepted, however late that's heard.
  claim if receipt.verdict is :accepted
      and (old @past).is_good_for(receipt.branch, receipt.version) {
    @last_good(receipt.branch) is some(good) and good.number >= receipt.version.number
  }

  if @index_of(receipt.version.number) is some(index) {
    @rollouts[index].record(receipt)
    pass_rollback_on(edit @rollouts, index)
  } else {
    @past.record(receipt)
  }
}

// Each rollout has counted its own receipts among these, and nothing else has changed.
spec fn Ledger.has_counted(self, before: Ledger, receipts: [Receipt]) -> Bool {
  @has_heard_about_past(before, receipts)
    and @rollouts.size == before.rollouts.size
    and every index, earlier in before.rollouts {
      @rollouts[index].has_counted(earlier, receipts)
        and @rollouts[index].has_same_progress(earlier)
    }
}

pub spec fn Ledger.has_heard_about_past(self, before: Ledger, receipts: [Receipt]) -> Bool {
  @retired == before.retired and @past.has_heard(before.past, receipts)
}

// If this rollout has been rolled back, so are the versions that it copied.
fn pass_rollback_on(edit rollouts: [Rollout], index: Size) {
  require index < rollouts.size and rollouts[index].since_original <= index

  claim every at, before in old rollouts {
    reissue = (old rollouts)[index]
    if reissue.state is :rolled_back(_)
        and index - reissue.since_original <= at < index
        and before.original() == reissue.original() {
      rollouts[at].has_gone_back_with(before, reissue.version.number)
    } else {
      identical(rollouts[at], before)
    }
  }

  if rollouts[index].state is not :rolled_back(_) { return }
  (number, original) = (rollouts[index].version.number, rollouts[index].original())
  for at in index - rollouts[index].since_original..index {
    if rollouts[at].original() == original { rollouts[at].roll_back_with(number) }
  }
}

pub fn Ledger.record_all(edit self, receipts: [Receipt]) {
  claim @has_counted(old self, receipts)

  for at, receipt in receipts {
    invariant @has_counted(old self, receipts[..at])

    spec middle = self
    @record(receipt)
    proof past.hears_one_more(old @past, middle.past, @past, receipts, at)
    prove every index, before in old @rollouts {
      @rollouts[index].has_counted(before, receipts[..at + 1])
    } by {
      rollout.counts_one_more(before, middle.rollouts[index], @rollouts[index], receipts, at)
    }
  }
}

pub type Refusal = unknown_version | rolled_back | in_the_way(version.Number) | too_old_to_hurry

// These words follow the number of the version that was named.
pub fn Refusal.message(self) -> Text {
  match self {
    :unknown_version => "isn't in the ledger"
    :rolled_back => "was rolled back, and that can't be undone"
    :in_the_way(newer) => "can't be reissued until version {newer} is halted or rolled back"
    :too_old_to_hurry => "isn't the newest, so it can't be hurried"
  }
}

pub fn Ledger.obey(edit self, order: Order, number: version.Number) {
  // It's refused only if there's no such version, or to halt or resume one that was rolled back.
  claim succeeds == any before in old @rollouts {
    before.version.number == number and (order is :roll_back or before.state is not :rolled_back(_))
  }

  claim if fails { identical(self, old self) }

  // The version with that number obeys, and a rollback takes those that it copied with it. Nothing
  // else changes.
  claim @has_same_past(old self) and @rollouts.size == (old @rollouts).size
  claim every index, before in old @rollouts {
    if before.version.number == number {
      @rollouts[index].has_obeyed(before, order)
    } else if order is :roll_back and (old self).is_copied_by(before, number) {
      @rollouts[index].has_gone_back_with(before, number)
    } else {
      identical(@rollouts[index], before)
    }
  }

  index = @index_of(number) else fail Refusal.unknown_version
  if not @rollouts[index].obey(order) { fail Refusal.rolled_back }
  pass_rollback_on(edit @rollouts, index)
}

spec fn Ledger.is_copied_by(self, each: Rollout, number: Int) -> Bool {
  any later in @rollouts {
    later.version.number == number
      and later.original() == each.original()
      and each.version.number < number
  }
}

// Starts a version's list again as a new version. Every later one has to have been stopped, so that
// it can't overtake a list that was saved after the operator last looked.
pub fn Ledger.reissue(edit self, number: version.Number, plan: Plan, now: Moment) {
  claim succeeds
    == ((any each in old @rollouts { each.version.number == number })
      and every each in old @rollouts {
        each.version.number <= number or each.state is :halted(_) | :rolled_back(_)
      })

  claim every named in old @rollouts {
    if succeeds and named.version.number == number {
      @has_added(old self, named.version.checksum, named.original(), plan, now)
    }
  }

  claim if fails { identical(self, old self) }

  // A refusal names the newest version that's in the way.
  claim if @retired < number
      and (old @rollouts).last_where(each => each.state is :active) is some(newest) {
    if newest.version.number > number { fails Refusal.in_the_way(newest.version.number) }
  }

  // If a list wasn't going to be released, it still isn't. If it was, it still is, unless it's the
  // one that was reissued.
  claim every checksum: Checksum {
    @is_new(checksum) == ((old self).is_new(checksum) and @latest()?.checksum != checksum)
  }

  index = @index_of(number) else fail Refusal.unknown_version
  if @rollouts[index + 1..].last_where(each => each.state is :active) is some(newer) {
    fail Refusal.in_the_way(newer.version.number)
  }

  added = @next_version(@rollouts[index].version.checksum)
  @rollouts.push(Rollout.new(added, plan, now, added.number - @rollouts[index].original()))
}

// Waives the newest version's trials.
pub fn Ledger.hurry(edit self, number: version.Number) {
  claim if (old @rollouts).last() is some(before)
      and before.version.number == number
      and before.state is not :rolled_back(_) {
    succeeds and @rollouts.last() is some(newest) and newest.is_hurried_from(before)
  } else {
    fails and identical(self, old self)
  }

  claim @has_same_past(old self) and @rollouts.size == (old @rollouts).size
  claim every index in 0..@rollouts.size - 1 { identical(@rollouts[index], (old @rollouts)[index]) }

  index = @index_of(number) else fail Refusal.unknown_version
  if @rollouts[index].state is :rolled_back(_) { fail Refusal.rolled_back }
  if index != @rollouts.size - 1 { fail Refusal.too_old_to_hurry }
  @rollouts[index].hurry()
}

// An older version's trials go on too, since its last wave may not have had a newer list yet.
pub fn Ledger.run_trials(edit self, survey: Survey, now: Moment) {
  claim @has_same_past(old self) and @rollouts.size == (old @rollouts).size
  claim every index, before in old @rollouts {
    @rollouts[index].has_run_trials(before, survey, now)
      and @rollouts[index].differs_only_in_trials(before)
  }

  for edit each in @rollouts { each.run_trials(survey, now) }
}

pub fn Ledger.widen(edit self) {
  // Only the newest list widens.
  claim @rollouts.size == (old @rollouts).size
  claim every index in 0..@rollouts.size - 1 { identical(@rollouts[index], (old @rollouts)[index]) }
  claim @has_same_past(old self)

  // It does so whenever it has earned it.
  claim if (old @rollouts).last() is some(before) {
    @rollouts.last() is some(newest)
      and newest.has_widened_if_earned(before.open_waves)
      and newest.has_same_receipts(before)
      and newest.state == before.state
      and identical(newest.trials, before.trials)
  }

  if not @rollouts.is_empty() { @rollouts[@rollouts.size - 1].widen() }
}
