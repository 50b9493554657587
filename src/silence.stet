// A branch that doesn't answer by its wave's deadline is given a rejection, as if it had written
// one.
import ./rollout { Receipt, Rollout, Survey }

// `receipts` are those that the survey found, which the rollouts needn't have counted yet.
pub fn rejections(rollouts: [Rollout], survey: Survey, receipts: [Receipt]) -> List<Receipt> {
  // Only a silent branch is given one.
  claim every receipt in result {
    receipt.verdict is :rejected(_) and any each in rollouts {
      each.version == receipt.version and is_silent(each, receipt.branch, survey, receipts)
    }
  }

  // And every silent branch is.
  claim every each in rollouts {
    every branch, _ in survey.holdings {
      if is_silent(each, branch, survey, receipts) {
        any receipt in result { receipt.branch == branch and receipt.version == each.version }
      }
    }
  }

  var found = List<Receipt>()
  for at, each in rollouts {
    invariant every earlier in rollouts[..at] {
      every branch, _ in survey.holdings {
        if is_silent(earlier, branch, survey, receipts) {
          any receipt in found {
            receipt.branch == branch and receipt.version == earlier.version
          }
        }
      }
    }

    if each.waves.any(wave => wave.answer_seconds is not none) {
      found += survey.holdings.filter_map((branch, _) => rejection(each, branch, survey, receipts))
    }
  }

  found
}

fn rejection(each: Rollout, branch: Str, survey: Survey, receipts: [Receipt]) -> Receipt? {
  claim (result is not none) == is_silent(each, branch, survey, receipts)
  claim if result is some(receipt) {
    receipt.branch == branch and receipt.version == each.version and receipt.verdict is :rejected(_)
  }

  holding = try survey.holdings.get(branch)
  if holding.version != each.version { return none }
  wave = try each.waves[..each.open_waves].first_where(wave => wave.branches.has(branch))
  seconds = try wave.answer_seconds
  if holding.held_for < seconds * 1s or has_answered(each, branch, receipts) { return none }
  Receipt { branch, version: each.version, verdict: :rejected("no answer in {seconds} s") }
}

fn has_answered(each: Rollout, branch: Str, receipts: [Receipt]) -> Bool {
  each.accepted.has(branch)
    or each.rejected.has(branch)
    or receipts.any(receipt => receipt.version == each.version and receipt.branch == branch)
}

// The branch has been on this exact version for as long as its wave allows, with no receipt for it.
spec fn is_silent(each: Rollout, branch: Str, survey: Survey, receipts: [Receipt]) -> Bool {
  holding = survey.holdings.get(branch) else return false
  is_overdue = any index in 0..each.open_waves {
    each.waves[index].branches.has(branch)
      and each.waves[index].answer_seconds is some(seconds)
      and holding.held_for.micros() >= seconds * 1_000_000
  }

  is_overdue
    and holding.version == each.version
    and not each.accepted.has(branch)
    and not each.rejected.has(branch)
    and every receipt in receipts { receipt.branch != branch or receipt.version != each.version }
}
