// Says which list a branch should have.
//
// A version is *taken back* from a branch once it's rolled back, or the branch has rejected it or a
// reissue of it. The ledger knows that of each rollout. Of a retired version, it only knows which
// branches it's still good for. The claims are written in these terms:
//
//     is_taken_back              that rule, for a rollout
//     is_good_for                it has reached the branch and isn't taken back, retired or not
//     can_go_back_to             the branch accepted the rollout, and it isn't taken back
//     is_retired_or_taken_back   what a branch loses even if there's no list to give it instead
//
// The code has its own two, which are kept apart from those so that one slip can't change both:
//
//     is_bad_for                 works out is_taken_back
//     holds_bad_list             the same for whatever a folder points to. A retired version is bad
//                                unless it's known to be good.
part of ledger

// What a branch's folder should point to.
pub type Due =
  | list(Version)
  | no_list   // Its list was taken back, and it never accepted a good one.
  | as_it_is  // No list has been sent to it.

pub fn Due.version(self) -> Version? {
  if self is :list(due) { due } else { none }
}

// Works out a branch's list afresh from the receipts, so nothing has to be remembered for a branch
// that's offline. `held` is the version that its folder points to.
pub fn Ledger.due(self, branch: Str, held: Version?) -> Due {
  // No branch is sent a list that was rolled back, that it rejected, or that hasn't reached it.
  claim if result is :list(sent) {
    every each in @rollouts {
      if each.version == sent { not @is_taken_back(each, branch) and each.reaches(branch) }
    }
  }

  claim if result is :list(sent) {
    sent == @last_good(branch) or any each in @rollouts { each.version == sent }
  }

  // A halted list goes to no new branch.
  claim if result is :list(sent) {
    every each in @rollouts {
      if each.version == sent and each.state is :halted(_) {
        held == sent or each.accepted.has(branch)
      }
    }
  }

  // No branch is left on a list that was rolled back or that it rejected, whatever has come since.
  claim every each in @rollouts {
    if held == each.version and @is_taken_back(each, branch) { result is not :as_it_is }
  }

  // Once a reissue is rolled back or rejected, the branch neither gets nor keeps what that copied.
  claim every reissue in @rollouts {
    if reissue.state is :rolled_back(_) or reissue.rejected.has(branch) {
      every each in @rollouts {
        if each.original() == reissue.original() and each.version.number < reissue.version.number {
          result != :list(each.version) and (held != each.version or result is not :as_it_is)
        }
      }
    }
  }

  // The newest list that the branch doesn't skip decides. If that's been taken back, the branch
  // gets its last good one.
  claim every index, each in @rollouts {
    if not @skips(index, branch, held) and @skips_from(index + 1, branch, held) {
      if not @is_taken_back(each, branch) {
        result == :list(each.version)
      } else if @last_good(branch) is some(good) {
        result == :list(good)
      } else {
        result == :no_list
      }
    }
  }

  // If it skips them all, it's sent no other list, and only loses one that may have been bad.
  claim if @skips_from(0, branch, held) {
    if @last_good(branch) is some(good) {
      result == :list(good)
    } else {
      result == if @is_retired_or_taken_back(branch, held) { Due.no_list } else { :as_it_is }
    }
  }

  // A branch goes back only to its last good list, and never further.
  claim if result is :list(sent) and @last_good(branch) is some(good) { sent.number >= good.number }
  claim every each in @rollouts {
    if held == each.version and each.reaches(branch) and result is :list(sent) {
      sent.number >= each.version.number or sent == @last_good(branch)
    }
  }

  // A branch that accepted a good list is never left without one.
  claim if @last_good(branch) is not none { result is :list(_) }

  // The newest list is due at every branch that it reaches, while nothing is wrong with it.
  claim if @rollouts.last() is some(newest) and newest.state is :active {
    if newest.reaches(branch) and not newest.rejected.has(branch) {
      result == :list(newest.version)
    }
  }

  deciding = @rollouts.find_last_where(each => @decides(each, branch, held))
  if deciding is some(index) and not @is_bad_for(@rollouts[index], branch) {
    return :list(@rollouts[index].version)
  }

  if @last_good(branch) is some(good) { return :list(good) }
  if deciding is not none or @must_give_up(branch, held) { :no_list } else { :as_it_is }
}

// A branch skips a list that hasn't reached its wave. It also skips a good one that it never had,
// if that's been halted, or was overtaken before its last wave opened.
spec fn Ledger.skips(self, index: Int, branch: Str, held: Version?) -> Bool {
  each = @rollouts.get(index) else return true
  is_overtaken = index < @rollouts.size - 1 and each.open_waves < each.waves.size
  has_stopped = each.state is :halted(_) or is_overtaken
  never_had_it = held != each.version and not each.accepted.has(branch)
  not each.reaches(branch) or (has_stopped and never_had_it and not @is_taken_back(each, branch))
}

spec fn Ledger.skips_from(self, first: Int, branch: Str, held: Version?) -> Bool {
  every index in first..@rollouts.size { @skips(index, branch, held) }
}

spec fn Ledger.is_retired_or_taken_back(self, branch: Str, held: Version?) -> Bool {
  named = held else return false
  named.number <= @retired
    or any each in @rollouts { each.version == named and @is_taken_back(each, branch) }
}

// This is for a branch that skips every rollout, and has no last good list.
fn Ledger.must_give_up(self, branch: Str, held: Version?) -> Bool {
  claim result == @is_retired_or_taken_back(branch, held)

  match held {
    none => false
    // It never accepted this list, which may be one that was rolled back.
    some(named) if named.number <= @retired => true
    // A folder that was copied from another branch's can hold a list that never reached it.
    some(named) => @holds_bad_list(branch, named)
  }
}

// A list that stopped spreading before it got to the branch is passed over.
fn Ledger.decides(self, each: Rollout, branch: Str, held: Version?) -> Bool {
  has_it = held == each.version or each.accepted.has(branch)
  each.reaches(branch) and (@is_bad_for(each, branch) or has_it or @is_spreading(each))
}

// An older list that passed every wave still goes to branches that were offline for it. One that
// was overtaken partway may have been replaced for a reason.
fn Ledger.is_spreading(self, each: Rollout) -> Bool {
  each.state is :active and (each.version == @latest() or each.is_fully_open())
}

// Returns the newest list that the branch accepted, and that's still good for it.
pub fn Ledger.last_good(self, branch: Str) -> Version? {
  claim every index, each in @rollouts {
    if @can_go_back_to(each, branch) and every later in index + 1..@rollouts.size {
      not @can_go_back_to(@rollouts[later], branch)
    } {
      result == each.version
    }
  }

  claim (any each in @rollouts { each.version == result and @can_go_back_to(each, branch) })
    or (result == @past.last_good(branch)
      and every each in @rollouts { not @can_go_back_to(each, branch) })

  @last_good_rollout(branch)?.version else @past.last_good(branch)
}

// The newest of these is the branch's last good list.
spec fn Ledger.can_go_back_to(self, each: Rollout, branch: Str) -> Bool {
  each.accepted.has(branch) and not @is_taken_back(each, branch)
}

fn Ledger.last_good_rollout(self, branch: Str) -> read Rollout? {
  @rollouts.last_where(each => each.accepted.has(branch) and not @is_bad_for(each, branch))
}

// Returns whether the branch has to leave this list. A retired one that isn't known to be good for
// it may have been rolled back.
pub fn Ledger.holds_bad_list(self, branch: Str, held: Version?) -> Bool {
  claim every each in @rollouts {
    if held == each.version { result == @is_taken_back(each, branch) }
  }

  claim if every each in @rollouts { held != each.version } {
    result == (held is some(named) and named.number <= @retired and not @is_good_for(branch, named))
  }

  claim if held is some(named) and @is_good_for(branch, named) { not result }
  claim if result { @last_good(branch) != held }

  named = held else return false
  if named.number <= @retired { return not @past.is_good_for(branch, named) }
  @rollouts.any(each => each.version == named and @is_bad_for(each, branch))
}

// The version has reached the branch's wave and hasn't been taken back, whether or not it's
// retired.
spec fn Ledger.is_good_for(self, branch: Str, version: Version) -> Bool {
  each = @rollouts.get(version.number - @retired - 1) else return @past.is_good_for(branch, version)
  each.version == version and each.reaches(branch) and not @is_taken_back(each, branch)
}

// A branch's rejection of a reissue also stands against the versions that it copied.
fn Ledger.is_bad_for(self, each: Rollout, branch: Str) -> Bool {
  require @index_of(each.version.number) is not none

  claim result == @is_taken_back(each, branch)

  if each.state is :rolled_back(_) { return true }
  @rollouts[each.version.number - @retired - 1..].any(
    later => later.is_or_copies(each) and later.rejected.has(branch)
  )
}

// It's been rolled back, or the branch has rejected it or a reissue of it.
spec fn Ledger.is_taken_back(self, each: Rollout, branch: Str) -> Bool {
  each.state is :rolled_back(_) or any later in @rollouts {
    later.original() == each.original()
      and each.version.number <= later.version.number
      and later.rejected.has(branch)
  }
}
