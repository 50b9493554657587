// Retires old versions, so that the ledger and the archive don't grow forever.
part of ledger

// Drops each rollout that's older than the last `keep` good lists to have reached every wave,
// as far as it can without parting a reissue from the versions that it copied.
pub fn Ledger.retire(edit self, keep: plan.Count) {
  claim @has_only_retired(old self)
  claim every branch: Text { @last_good(branch) == (old self).last_good(branch) }

  // A retired version stays open to the receipts of each branch that it had reached and was good
  // for, at least until the branch has accepted a later one. It's open to no other.
  claim every branch: Text, version: Version {
    was_good = version.number <= @retired and (old self).is_good_for(branch, version)
    is_passed = @past.last_good(branch) is some(good) and good.number > version.number
    if @past.is_good_for(branch, version) { was_good } else { is_passed or not was_good }
  }

  // A reissue stays tied to the versions that it copied.
  claim every number, each in @past.records { each.original == (old self).original_of(number) }

  // It drops all that it may, and no more.
  claim every index in 1..@rollouts.size {
    @parts_a_reissue(index) or fully_released(@rollouts[index..]) < keep
  }

  claim @retired == old @retired or fully_released(@rollouts) >= keep

  count = @count_to_retire(keep)
  @retire_oldest(count)
  prove every index in 1..@rollouts.size {
    @parts_a_reissue(index) or fully_released(@rollouts[index..]) < keep
  } by {
    prove identical(@rollouts[index..], (old @rollouts)[index + count..])
  }

  up_to_date = Set.of(@branches().filter(branch => @last_good_rollout(branch) is not none))
  spec whole = @past
  @past.forget_surplus(up_to_date)
  proof past.part_remembers(old @past, whole, @past, old @retired)
  prove every branch: Text { @last_good(branch) == (old self).last_good(branch) } by {
    retiring_keeps_last_good(old self, self, branch, @rollouts.size)
    last_good_is_of_all(old self, branch, (old @rollouts).size)
    last_good_is_of_all(self, branch, @rollouts.size)
  }
}

// The oldest rollouts have been dropped, and each branch's last good list among them is kept.
spec fn Ledger.has_only_retired(self, before: Ledger) -> Bool {
  dropped = @retired - before.retired
  0 <= dropped <= before.rollouts.size
    and identical(@rollouts, before.rollouts[dropped..])
    and every branch: Text {
      @past.last_good(branch) == before.last_good_of_first(dropped, branch)
    }
}

spec fn Ledger.last_good_of_first(self, count: Int, branch: Str) -> Version? {
  if count <= 0 or count > @rollouts.size { return @past.last_good(branch) }
  each = @rollouts[count - 1]
  if @can_go_back_to(each, branch) { each.version } else { @last_good_of_first(count - 1, branch) }
}

spec fn Ledger.original_of(self, number: version.Number) -> Int? {
  each = @rollouts.get(number - @retired - 1) else return @past.records.get(number)?.original
  each.original()
}

// Retiring this many rollouts would drop the original of one that stays.
spec fn Ledger.parts_a_reissue(self, count: Int) -> Bool {
  any index, each in @rollouts { index - each.since_original < count <= index }
}

spec fn fully_released(rollouts: [Rollout]) -> Int {
  rollouts.count(each => each.open_waves == each.waves.size and each.state is not :rolled_back(_))
}

proof fn retiring_keeps_last_good(before: Ledger, after: Ledger, branch: Text, count: Int) {
  require after.has_only_retired(before) and 0 <= count <= after.rollouts.size

  claim after.last_good_of_first(count, branch)
    == before.last_good_of_first(count + after.retired - before.retired, branch)

  if count > 0 { retiring_keeps_last_good(before, after, branch, count - 1) }
}

proof fn last_good_is_of_all(ledger: Ledger, branch: Text, count: Int) {
  require 0 <= count <= ledger.rollouts.size
  require every at in count..ledger.rollouts.size {
    not ledger.can_go_back_to(ledger.rollouts[at], branch)
  }

  claim ledger.last_good(branch) == ledger.last_good_of_first(count, branch)

  if count > 0 and not ledger.can_go_back_to(ledger.rollouts[count - 1], branch) {
    last_good_is_of_all(ledger, branch, count - 1)
  }
}

fn Ledger.retire_oldest(edit self, count: Size) {
  proved require count == 0 or (count < @rollouts.size and not @parts_a_reissue(count))

  claim @has_only_retired(old self) and @retired == old @retired + count
  claim every number, each in @past.records { each.original == (old self).original_of(number) }
  claim every branch: Text, version: Version {
    @past.is_good_for(branch, version)
      == (version.number <= @retired and (old self).is_good_for(branch, version))
  }

  var longer = copy @past
  for at, each in @rollouts[..count] {
    invariant every number, _ in longer.records { number <= @retired + at }
    invariant every number, record in longer.records { record.original == @original_of(number) }
    invariant longer.remembers(@past, @retired)
    invariant every branch: Text { longer.last_good(branch) == @last_good_of_first(at, branch) }
    invariant every branch: Text, version: Version {
      longer.is_good_for(branch, version)
        == (version.number <= @retired + at and @is_good_for(branch, version))
    }

    longer.add(@record_of(each))
  }

  @rollouts.remove_range(0, count)
  (@retired, @past) = (@retired + count, longer)
}

fn Ledger.record_of(self, each: Rollout) -> Retired {
  require @index_of(each.version.number) is not none

  claim result.version == each.version and result.original == each.original()
  claim every branch: Text {
    is_good = each.reaches(branch) and not @is_taken_back(each, branch)
    result.accepted.has(branch) == (is_good and each.accepted.has(branch))
      and result.unanswered.has(branch) == (is_good and not each.accepted.has(branch))
  }

  var reached = Set<Text>()
  add_branches(edit reached, each.waves[..each.open_waves])
  good_for = reached.filter(branch => not @is_bad_for(each, branch))
  prove every branch: Text {
    good_for.has(branch) == (reached.has(branch) and not @is_taken_back(each, branch))
  }

  Retired {
    version: each.version,
    original: each.original(),
    accepted: good_for.intersection(each.accepted),
    unanswered: good_for.difference(each.accepted),
  }
}

fn Ledger.count_to_retire(self, keep: plan.Count) -> Size {
  claim result == 0
    or (result < @rollouts.size
      and not @parts_a_reissue(result)
      and fully_released(@rollouts[result..]) >= keep)
  claim every index in result + 1..@rollouts.size {
    @parts_a_reissue(index) or fully_released(@rollouts[index..]) < keep
  }

  var released = 0, first_needed = @rollouts.size
  for index, each in reverse @rollouts {
    invariant released == fully_released(@rollouts[index..])
    invariant every at in index..@rollouts.size {
      first_needed <= at - @rollouts[at].since_original
    }

    invariant first_needed == index
      or any at in index..@rollouts.size { first_needed == at - @rollouts[at].since_original }

    if each.went_everywhere() { released += 1 }
    first_needed = min(first_needed, index - each.since_original)
    if released >= keep and first_needed == index { return index }
  }

  0
}

// The lists that a branch could still be given.
pub fn Ledger.checksums(self) -> Set<Text> {
  claim every each in @rollouts { result.has(each.version.checksum) }
  claim every branch: Text {
    if @last_good(branch) is some(good) { result.has(good.checksum) }
  }

  claim every _, each in @past.records {
    each.accepted.is_empty() or result.has(each.version.checksum)
  }

  var needed = Set<Text>()
  for each in @rollouts { needed.add(each.version.checksum) }
  for _, each in @past.records {
    if not each.accepted.is_empty() { needed.add(each.version.checksum) }
  }

  needed
}
