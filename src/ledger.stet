// Every list's rollout, and the list that each branch should have because of them. This file has
// the ledger itself, and what always holds of it. Each of its parts does one job with that.
part ledger_record, ledger_due, ledger_retire, ledger_v1

import json { Json }
import ./past { Past, Retired }
import ./plan { Plan }
import ./rollout { Order, Receipt, Rollout, Survey }
import ./version { Checksum, Version }

pub type Ledger {
  // These are in the order that their lists were saved.
  pub readonly rollouts: List<Rollout>,
  // How many earlier rollouts have been dropped, so that the ledger doesn't grow forever.
  pub readonly retired: Size,
  pub readonly past: Past,
}
  claim every index, each in @rollouts { each.version.number == @retired + index + 1 }
  claim every number, _ in @past.records { number <= @retired }
  // The versions that a reissue copied stay for as long as it does, and are rolled back if it is.
  // allow(slow-guard): the inner loop only goes back to a reissue's original.
  claim every index, each in @rollouts {
    each.since_original <= index
      and @rollouts[index - each.since_original].since_original == 0
      and every at in index - each.since_original..index {
        @rollouts[at].since_original != each.since_original - (index - at)
          or @rollouts[at].state is :rolled_back(_)
          or each.state is not :rolled_back(_)
      }
  }
  // No other version takes them with it.
  claim every each in @rollouts {
    if each.state is :rolled_back(:reissue(number)) {
      @rollouts.get(number - @retired - 1) is some(reissue)
        and reissue.is_or_copies(each)
        and reissue.state is :rolled_back(:operator | :rejections)
    }
  }
  // No change forgets a version, a receipt or a rollback, except by retiring the version.
  claim every method { @remembers(old self) }
  // Only a new version changes which lists are held back.
  claim every method {
    @latest() != (old self).latest()
      or every checksum: Checksum { @is_new(checksum) == (old self).is_new(checksum) }
  }

pub Ledger is Json {
  is_saved = true
  version = 2

  // Some releases kept the modification time of prices.csv here, to tell whether a list that a
  // reissue replaced had been saved again. That time no longer counts, but their ledgers must load.
  removed = ["leftovers"]
  fn upgrade(take old: LedgerV1) -> Ledger { Ledger.from_v1(old) }
}

pub fn Ledger.new() -> Ledger { Ledger { rollouts: [], retired: 0, past: Past.new() } }

pub fn Ledger.latest(self) -> Version? { @rollouts.last()?.version }

// Returns whether prices.csv is to be released, if it has this list. The last list that came from
// there is held back, and so is each that's been reissued since. None of those can be retired,
// since the newest reissue keeps its original and all that come after that.
pub fn Ledger.is_new(self, checksum: Checksum) -> Bool {
  last_saved = @rollouts.find_last_where(each => each.since_original == 0) else return true
  @rollouts[last_saved..].all(each => each.version.checksum != checksum)
}

// Every branch that's in some rollout's plan, with those of the newest first.
pub fn Ledger.branches(self) -> List<Text> {
  // No branch that a list has reached is overlooked, even if it's been dropped from the plan.
  claim every each in @rollouts {
    every wave in each.waves {
      every branch in wave.branches { result.has(branch) }
    }
  }

  var names = Set<Text>()
  for at, each in reverse @rollouts {
    invariant every later in at..@rollouts.size { has_branches(names, @rollouts[later].waves) }

    add_branches(edit names, each.waves)
  }

  names.keys()
}

spec fn has_branches(names: Set<Text>, waves: [plan.Wave]) -> Bool {
  every wave in waves {
    every branch in wave.branches { names.has(branch) }
  }
}

fn add_branches(edit names: Set<Text>, waves: [plan.Wave]) {
  claim has_branches(names, waves)
  claim every name in old names { names.has(name) }
  claim every name in names {
    (old names).has(name) or any wave in waves { wave.branches.has(name) }
  }

  for wave in waves {
    spec before = names
    for branch in wave.branches {
      invariant every name in before { names.has(name) }

      names.add(branch)
    }
  }
}

// Returns whether each of the earlier ledger's rollouts is still here, or has been retired, and
// whether the receipts for those that it had retired have been heard.
pub fn Ledger.remembers(self, earlier: Ledger) -> Bool {
  has_rollouts = earlier.rollouts.all(before => {
    before.version.number <= @retired
      or (@index_of(before.version.number) is some(index) and @rollouts[index].remembers(before))
  })

  @retired >= earlier.retired and has_rollouts and @past.remembers(earlier.past, earlier.retired)
}

fn Ledger.index_of(self, number: version.Number) -> Int? {
  if @retired < number <= @retired + @rollouts.size { number - @retired - 1 } else { none }
}
