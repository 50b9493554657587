// The ledger as the first releases saved it. It's converted as it's read, and never written.
part of ledger

// `fallbacks` has each branch's last good list among the retired ones.
type LedgerV1 { rollouts: List<Rollout>, retired: Size, fallbacks: Map<Text, Version> }
  claim every index, each in @rollouts { each.version.number == @retired + index + 1 }
  claim every _, fallback in @fallbacks { fallback.number <= @retired }
  // It didn't mark reissues.
  claim every each in @rollouts {
    each.since_original == 0 and each.state is not :rolled_back(:reissue(_))
  }

pub LedgerV1 is Json

// The newest list's bytes are never released again by saving them, so only a reissue can have the
// same checksum as the version before it.
fn Ledger.from_v1(saved: LedgerV1) -> Ledger {
  claim result.retired == saved.retired
  claim every branch: Text {
    result.past.last_good(branch)?.number == saved.fallbacks.get(branch)?.number
  }

  claim result.rollouts.size == saved.rollouts.size
  claim every index, before in saved.rollouts { result.rollouts[index].remembers(before) }

  var ledger = Ledger { rollouts: [], retired: saved.retired, past: Past.from_v1(saved.fallbacks) }
  for index, each in saved.rollouts {
    invariant ledger.rollouts.size == index
    invariant every at in 0..index { ledger.rollouts[at].remembers(saved.rollouts[at]) }

    var rollout = each
    if ledger.rollouts.last() is some(previous)
        and previous.version.checksum == each.version.checksum {
      rollout.mark_v1_reissue_of(previous)
    }

    ledger.rollouts.push(rollout)
    pass_rollback_on(edit ledger.rollouts, index)
  }

  ledger
}
