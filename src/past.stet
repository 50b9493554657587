// What's remembered of the retired versions, which is only who might still go back to each.
import json { Json }
import ./rollout { Receipt }
import ./version { Number, Version }

pub data Retired {
  version: Version,
  // The first version that had this list. That's this one, unless it was a reissue.
  original: Number,
  // These are the branches that it had reached, and that it's still good for.
  accepted: Set<Text> = Set(),
  unanswered: Set<Text> = Set(),
}

pub type Past { pub readonly records: Map<Number, Retired> = Map() }
  claim every number, each in @records { each.version.number == number }

pub Past is Json

fn Retired.is_good_for(self, branch: Str) -> Bool {
  @accepted.has(branch) or @unanswered.has(branch)
}

pub fn Past.new() -> Past { Past {} }

// This is only for ledger_v1.stet. Of the retired versions, that format kept just each branch's
// last good list.
pub fn Past.from_v1(fallbacks: Map<Text, Version>) -> Past {
  claim every number, _ in result.records {
    any _, version in fallbacks { version.number == number }
  }

  claim every branch: Text {
    result.last_good(branch)?.number == fallbacks.get(branch)?.number
  }

  var records = Map<Number, Retired>()
  for branch, version in fallbacks {
    invariant every number, each in records {
      each.version.number == number and (any _, good in fallbacks { good.number == number })
    }

    invariant every name: Text, number: Number {
      (records.get(number) is some(each) and each.accepted.has(name))
        == (not _rest.has(name) and fallbacks.get(name)?.number == number)
    }

    first = Retired { version, original: version.number }
    records.get_or_insert(version.number, first).accepted.add(branch)
  }

  Past { records }
}

pub fn Past.good_for(self, branch: Str) -> List<Version> {
  @records.filter_map((_, each) => if each.is_good_for(branch) { each.version } else { none })
}

pub fn Past.is_good_for(self, branch: Str, version: Version) -> Bool {
  @records.get(version.number) is some(each)
    and each.version == version
    and each.is_good_for(branch)
}

pub fn Past.has_accepted(self, branch: Str, version: Version) -> Bool {
  @records.get(version.number) is some(each)
    and each.version == version
    and each.accepted.has(branch)
}

pub fn Past.awaits(self, branch: Str, version: Version) -> Bool {
  @is_good_for(branch, version) and not @has_accepted(branch, version)
}

pub fn Past.last_good(self, branch: Str) -> Version? {
  claim if result is some(good) { @has_accepted(branch, good) }
  claim every number, each in @records {
    if each.accepted.has(branch) { result is some(good) and good.number >= number }
  }

  var newest: Version? = none
  for number, each in @records {
    if each.accepted.has(branch) and number > (newest?.number else 0) { newest = each.version }
  }

  newest
}

pub fn Past.add(edit self, take record: Retired) { @records[record.version.number] = record }

// A receipt for a retired version concerns only the branch that wrote it.
pub fn Past.record(edit self, receipt: Receipt) {
  claim @has_heard(old self, [receipt])

  Receipt { branch, version, verdict } = receipt
  if not @is_good_for(branch, version) { return }
  match verdict {
    :accepted => {
      @records[version.number].unanswered.swap_remove(branch)
      @records[version.number].accepted.add(branch)
    }
    :rejected(_) => {
      original = @records[version.number].original
      for number, edit each in @records {
        invariant every key, _ in @records { (old @records).has(key) }
        invariant every key, was in old @records {
          is_hit = not _rest.has(key) and was.original == original and key <= version.number
          @records.get(key) is some(now)
            and now.version == was.version
            and now.original == was.original
            and every name: Text {
              stays = not is_hit or name != branch
              now.accepted.has(name) == (stays and was.accepted.has(name))
                and now.unanswered.has(name) == (stays and was.unanswered.has(name))
            }
        }

        if each.original == original and number <= version.number {
          each.accepted.swap_remove(branch)
          each.unanswered.swap_remove(branch)
        }
      }
    }
  }
}

// Each branch keeps one retired list as a spare, in case its last good one is rolled back or it
// rejects that, and forgets any that are older. Those that are `up_to_date` have a last good list
// that isn't retired.
pub fn Past.forget_surplus(edit self, up_to_date: Set<Text>) {
  claim every branch: Text, version: Version {
    is_kept = not any later: Number {
      later > version.number and (old self).is_behind(later, branch, up_to_date)
    }

    @is_good_for(branch, version) == (is_kept and (old self).is_good_for(branch, version))
      and @has_accepted(branch, version) == (is_kept and (old self).has_accepted(branch, version))
  }

  claim every branch: Text { @last_good(branch) == (old self).last_good(branch) }
  claim @is_part_of(old self)

  @forget_before(@spares(up_to_date))

  // Nothing that a branch has accepted comes after its last good list, so no spare does.
  prove every branch: Text { @last_good(branch) == (old self).last_good(branch) } by {
    prove if (old self).last_good(branch) is some(good) { @has_accepted(branch, good) }
    prove if @last_good(branch) is some(good) { (old self).has_accepted(branch, good) }
  }
}

fn Past.forget_before(edit self, spares: Map<Text, Number>) {
  claim @is_part_of(old self)
  claim every branch: Text, version: Version {
    is_kept = version.number >= (spares.get(branch) else 0)
    @is_good_for(branch, version) == (is_kept and (old self).is_good_for(branch, version))
      and @has_accepted(branch, version) == (is_kept and (old self).has_accepted(branch, version))
  }

  for number, edit each in @records {
    invariant every key, _ in @records { (old @records).has(key) }
    invariant every key, was in old @records {
      @records.get(key) is some(now)
        and now.version == was.version
        and now.original == was.original
        and every name: Text {
          stays = _rest.has(key) or key >= (spares.get(name) else 0)
          now.accepted.has(name) == (stays and was.accepted.has(name))
            and now.unanswered.has(name) == (stays and was.unanswered.has(name))
        }
    }

    each.accepted.retain(branch => number >= (spares.get(branch) else 0))
    each.unanswered.retain(branch => number >= (spares.get(branch) else 0))
  }

  spec emptied = self
  @records.retain((_, each) => not each.accepted.is_empty() or not each.unanswered.is_empty())

  // Dropping the empty records changes nothing for any branch.
  prove every branch: Text, version: Version {
    @is_good_for(branch, version) == emptied.is_good_for(branch, version)
      and @has_accepted(branch, version) == emptied.has_accepted(branch, version)
  }
}

// Finds each branch's newest retired version that's behind its last good list.
fn Past.spares(self, up_to_date: Set<Text>) -> Map<Text, Number> {
  claim every branch, number in result { @is_behind(number, branch, up_to_date) }
  claim every branch: Text, number: Number {
    if @is_behind(number, branch, up_to_date) { number <= (result.get(branch) else 0) }
  }

  var spares = Map<Text, Number>()
  for number, each in @records {
    invariant every name, spare in spares { @is_behind(spare, name, up_to_date) }
    invariant every name: Text, done: Number {
      if not _rest.has(done) and @is_behind(done, name, up_to_date) {
        done <= (spares.get(name) else 0)
      }
    }

    spec before = spares
    for branch in each.accepted {
      invariant every name, spare in spares { @is_behind(spare, name, up_to_date) }
      invariant every name: Text {
        (spares.get(name) else 0) >= (before.get(name) else 0)
          and (_rest.has(name)
            or not @is_behind(number, name, up_to_date)
            or number <= (spares.get(name) else 0))
      }

      is_behind = up_to_date.has(branch) or @has_accepted_later_list(branch, each)
      if is_behind and number > (spares.get(branch) else 0) { spares[branch] = number }
    }
  }

  spares
}

fn Past.has_accepted_later_list(self, branch: Str, earlier: Retired) -> Bool {
  @records.any((number, each) => {
    number > earlier.version.number
      and each.original != earlier.original
      and each.accepted.has(branch)
  })
}

// Returns whether this has had every receipt that `earlier` had, for the versions up to `retired`.
// A receipt only ever takes a branch out of `unanswered`, or out of the record.
pub fn Past.remembers(self, earlier: Past, retired: Size) -> Bool {
  @records.all((number, each) => {
    number > retired
      or (earlier.records.get(number) is some(before)
        and before.unanswered.has_all(each.unanswered)
        and each.accepted.all(branch => before.is_good_for(branch)))
  })
}

// A version that was good for a branch still is, unless the branch rejects it or a reissue of it
// here. It's accepted if it was, or if the branch accepts it here.
pub spec fn Past.has_heard(self, before: Past, receipts: [Receipt]) -> Bool {
  has_no_more = every number, _ in @records { before.records.has(number) }
  has_no_more and every number, was in before.records {
    @records.get(number) is some(each)
      and each.version == was.version
      and each.original == was.original
      and every branch: Text {
        is_good = was.is_good_for(branch) and not before.hears_rejection(receipts, branch, was)
        is_accepted = was.accepted.has(branch) or hears_acceptance(receipts, branch, was.version)
        each.is_good_for(branch) == is_good
          and each.accepted.has(branch) == (is_good and is_accepted)
      }
  }
}

spec fn Past.hears_rejection(self, receipts: [Receipt], branch: Str, each: Retired) -> Bool {
  any receipt in receipts {
    receipt.branch == branch
      and receipt.verdict is :rejected(_)
      and @is_good_for(branch, receipt.version)
      and @records[receipt.version.number].original == each.original
      and receipt.version.number >= each.version.number
  }
}

spec fn hears_acceptance(receipts: [Receipt], branch: Str, version: Version) -> Bool {
  any receipt in receipts {
    receipt.branch == branch and receipt.version == version and receipt.verdict is :accepted
  }
}

// Hearing receipts one at a time is the same as hearing them together.
pub proof fn hears_one_more(first: Past, middle: Past, last: Past, receipts: [Receipt], at: Int) {
  require 0 <= at < receipts.size
  require middle.has_heard(first, receipts[..at]) and last.has_heard(middle, [receipts[at]])

  claim last.has_heard(first, receipts[..at + 1])
}

// Records have been dropped, and branches from records, but nothing else has changed.
pub spec fn Past.is_part_of(self, before: Past) -> Bool {
  every number, each in @records {
    before.records.get(number) is some(was)
      and was.original == each.original
      and was.accepted.has_all(each.accepted)
      and was.unanswered.has_all(each.unanswered)
  }
}

pub proof fn part_remembers(first: Past, whole: Past, rest: Past, retired: Size) {
  require whole.remembers(first, retired) and rest.is_part_of(whole)

  claim rest.remembers(first, retired)
}

// The branch has accepted this version, and a newer one of a different list as well.
spec fn Past.is_behind(self, number: Number, branch: Str, up_to_date: Set<Text>) -> Bool {
  each = @records.get(number) else return false
  has_later = any _, later in @records {
    later.version.number > number and later.original != each.original and later.accepted.has(branch)
  }

  each.accepted.has(branch) and (up_to_date.has(branch) or has_later)
}
