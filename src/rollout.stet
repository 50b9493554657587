// One list's progress through the waves, and the receipts that it has had.
import json { Json }
import ./plan { Plan, Wave, Waves }
import ./version { Number, Version }

pub type Verdict = accepted | rejected(reason: Text)

pub data Receipt { branch: Text, version: Version, verdict: Verdict }

// A version is rolled back along with its reissue, and the cause then has that one's number.
pub type Cause = operator | rejections | reissue(Number)

pub type State = active | halted(Cause) | rolled_back(Cause)

pub type Order = halt | resume | roll_back

// A branch's trial runs from when its acceptance was first recorded.
pub type Trial = running(since: Moment) | passed

// The branches that a round found online with a list. Looking can take a while, so what it found is
// only known to have been true at some time after `began_at`.
pub data Survey { began_at: Moment, holdings: Map<Text, Holding> }

// The version that a branch was on, and for how long without a break when the survey began. That's
// negative if the survey was the first to find it there.
pub data Holding { version: Version, held_for: Duration }

pub type Rollout {
  pub readonly version: Version,
  // A reissue comes this many versions after the one that its list was saved as.
  pub readonly since_original: Size = 0,
  pub readonly saved_at: Moment,
  // This is a copy of the plan, so that editing the plan can't move a wave that has opened.
  pub readonly waves: Waves,
  pub readonly open_waves: Int,
  pub readonly state: State,
  // A branch that accepts the list and later rejects it is in both of these.
  pub readonly accepted: Set<Text>,
  pub readonly rejected: Map<Text, Text>,
  // This has no branch of a wave that has no trial.
  pub readonly trials: Map<Text, Trial> = Map(),
  // The operator has waived the trials.
  pub readonly is_hurried: Bool = false,
}
  claim 1 <= @open_waves <= @waves.size
  // Each wave that has been passed had its required acceptances.
  claim every index in 0..@open_waves - 1 {
    @waves[index].branches.count(branch => @accepted.has(branch)) >= @waves[index].required
  }
  // If it has a trial that wasn't waived, that many have also passed it.
  claim @is_hurried or every wave in @waves[..@open_waves - 1] {
    wave.trial_seconds == 0
      or wave.branches.count(branch => @trials.get(branch) == :passed) >= wave.required
  }
  // Only a branch that the list has reached can have accepted it.
  claim every branch in @accepted {
    any index in 0..@open_waves { @waves[index].branches.has(branch) }
  }
  // No branch counts in two waves.
  claim plan.are_disjoint(@waves)
  // A list is never still in use once a wave's rejections have reached its limit.
  claim @state is :rolled_back(_) or every wave in @waves {
    wave.branches.count(branch => @rejected.has(branch)) < wave.roll_back_at
  }
  // Nothing undoes a rollback or a rejection.
  claim every method {
    (old @state is not :rolled_back(_) or @state == old @state)
      and every branch, _ in old @rejected { @rejected.has(branch) }
  }
  // Nothing moves the start of a trial, or takes back a pass.
  claim every method {
    every branch, trial in old @trials {
      @trials.get(branch) == trial or @trials.get(branch) == :passed
    }
  }

// Saved ledgers have the field's first name. It counted the versions that a reissue copied, which
// was the same number while no other list could come between them.
pub Rollout is Json { since_original as "copied" }

pub fn Rollout.new(
  version: Version,
  plan: Plan,
  saved_at: Moment,
  since_original: Size = 0,
) -> Rollout {
  claim result.version == version and result.since_original == since_original
  claim result.is_start_of(plan, saved_at)

  Rollout {
    version,
    since_original,
    saved_at,
    waves: plan.waves,
    open_waves: 1,
    state: :active,
    accepted: Set(),
    rejected: Map(),
  }
}

// Returns whether the branch is in a wave that has opened.
pub fn Rollout.reaches(self, branch: Str) -> Bool {
  claim result == any index in 0..@open_waves { @waves[index].branches.has(branch) }

  @waves[..@open_waves].any(wave => wave.branches.has(branch))
}

// This is only for ledger_v1.stet. That format didn't mark reissues, and each came straight after
// the version that it copied.
pub fn Rollout.mark_v1_reissue_of(edit self, previous: Rollout) {
  @since_original = previous.since_original + 1
}

// The number of the version that its list was saved as. That's its own, unless it's a reissue.
pub fn Rollout.original(self) -> Int { @version.number - @since_original }

// Returns whether this is that version, or a later reissue of the same list.
pub fn Rollout.is_or_copies(self, other: Rollout) -> Bool {
  @original() == other.original() and other.version.number <= @version.number
}

pub fn Rollout.is_fully_open(self) -> Bool { @open_waves == @waves.size }

pub fn Rollout.went_everywhere(self) -> Bool { @is_fully_open() and @state is not :rolled_back(_) }

pub fn Rollout.newest_wave(self) -> read Wave { @waves[@open_waves - 1] }

// Counts the wave's branches that accepted the list, and haven't rejected it since.
pub fn Rollout.acceptances(self, wave: Wave) -> Int {
  wave.branches.count(branch => @stands_by(branch))
}

// Counts those of them that have passed its trial. With no trial, or one that's been waived,
// accepting is passing.
pub fn Rollout.passes(self, wave: Wave) -> Int {
  if wave.trial_seconds == 0 or @is_hurried { return @acceptances(wave) }
  wave.branches.count(branch => @stands_by(branch) and @trials.get(branch) == :passed)
}

// Returns the earliest that enough of the wave's branches could have passed. That's none if they
// already have, or if too few are on trial.
pub fn Rollout.trial_ends_at(self, wave: Wave) -> Moment? {
  if @is_hurried { return none }
  starts = wave.branches.filter_map(branch => {
    if @stands_by(branch) and @trials.get(branch) is some(:running(since)) { since } else { none }
  })

  missing = wave.required - @passes(wave)
  (try starts.sorted().get(missing - 1)) + wave.trial_seconds * 1s
}

fn Rollout.stands_by(self, branch: Str) -> Bool {
  @accepted.has(branch) and not @rejected.has(branch)
}

pub fn Rollout.rejections(self, wave: Wave) -> Int {
  wave.branches.count(branch => @rejected.has(branch))
}

// Returns whether this could be a later state of `earlier`. A halt can end, but nothing else is
// ever taken back.
pub fn Rollout.remembers(self, earlier: Rollout) -> Bool {
  has_trials = earlier.trials.all((branch, trial) => {
    if trial is :passed { @trials.get(branch) == :passed } else { @trials.has(branch) }
  })

  @version == earlier.version
    and @open_waves >= earlier.open_waves
    and (@state is :rolled_back(_) or earlier.state is not :rolled_back(_))
    and @accepted.has_all(earlier.accepted)
    and has_trials
    and (@is_hurried or not earlier.is_hurried)
    and every branch, _ in earlier.rejected { @rejected.has(branch) }
}

// Recording a receipt again changes nothing, so a branch's receipts can be read any number of
// times.
pub fn Rollout.record(edit self, receipt: Receipt) {
  claim if receipt.version != @version or not (old self).reaches(receipt.branch) {
    identical(self, old self)
  }

  claim @has_counted(old self, [receipt]) and @has_same_progress(old self)
  claim if @state is :rolled_back(:reissue(_)) { @state == old @state }

  if receipt.version != @version or not @reaches(receipt.branch) { return }
  match receipt.verdict {
    :accepted => @accepted.add(receipt.branch)
    :rejected(reason) => {
      // Only a new rejection is judged, or an old one would halt a resumed rollout again.
      if not @rejected.has(receipt.branch) { @state = @state_after_rejection(receipt.branch) }
      @rejected[receipt.branch] = reason
      prove every wave in @waves {
        is_new = wave.branches.has(receipt.branch) and not (old @rejected).has(receipt.branch)
        @against(wave) == (old self).against(wave) + if is_new { 1 } else { 0 }
      }
    }
  }
}

// The branch's rejection hasn't been recorded yet.
fn Rollout.state_after_rejection(self, branch: Str) -> State {
  wave = @waves.first_where(wave => wave.branches.has(branch))
    else panic("a rejection is only recorded for a branch that's in a wave")
  rejections = @rejections(wave) + 1
  match @state {
    :active | :halted(_) if rejections >= wave.roll_back_at => :rolled_back(:rejections)
    :active if rejections >= wave.halt_at => :halted(:rejections)
    :active | :halted(_) | :rolled_back(_) => @state
  }
}

// Returns false if it's too late for the order. Repeating one changes nothing.
pub fn Rollout.obey(edit self, order: Order) -> Bool {
  claim if order is :roll_back { result and @state is :rolled_back(_) }
  claim if order is :halt { @state is not :active }
  claim result == (order is :roll_back or old @state is not :rolled_back(_))
  claim @has_obeyed(old self, order)

  @state = match (order, @state) {
    (:halt | :resume, :rolled_back(_)) => return false
    (:halt, :halted(_)) | (:roll_back, :rolled_back(_)) => @state
    (:halt, :active) => :halted(:operator)
    (:resume, :active | :halted(_)) => :active
    (:roll_back, :active | :halted(_)) => :rolled_back(:operator)
  }

  true
}

pub fn Rollout.hurry(edit self) {
  claim @is_hurried_from(old self)

  @is_hurried = true
}

pub fn Rollout.roll_back_with(edit self, reissue: Number) {
  claim @has_gone_back_with(old self, reissue)

  if @state is not :rolled_back(_) { @state = :rolled_back(:reissue(reissue)) }
}

// Starts the trial of each branch that has newly accepted, and passes those that have lasted. They
// run on in any state, since only `widen` acts on them.
pub fn Rollout.run_trials(edit self, survey: Survey, now: Moment) {
  claim @has_run_trials(old self, survey, now) and @differs_only_in_trials(old self)

  for at in 0..@waves.size {
    invariant @differs_only_in_trials(old self)
    invariant every index in 0..at {
      every branch in @waves[index].branches {
        @trials.get(branch)
          == @next_trial((old @trials).get(branch), @waves[index], branch, survey, now)
      }
    }

    invariant every branch: Text {
      (any index in 0..at { @waves[index].branches.has(branch) })
        or @trials.get(branch) == (old @trials).get(branch)
    }

    if @waves[at].trial_seconds > 0 { @run_trials_of(at, survey, now) }
  }
}

fn Rollout.run_trials_of(edit self, index: Size, survey: Survey, now: Moment) {
  require index < @waves.size and @waves[index].trial_seconds > 0

  claim @differs_only_in_trials(old self)
  claim every branch: Text {
    @trials.get(branch)
      == if @waves[index].branches.has(branch) {
        @next_trial((old @trials).get(branch), @waves[index], branch, survey, now)
      } else {
        (old @trials).get(branch)
      }
  }

  wave = @waves[index]
  for branch in wave.branches {
    invariant every name: Text {
      @trials.get(name)
        == if wave.branches.has(name) and not _rest.has(name) {
          @next_trial((old @trials).get(name), wave, name, survey, now)
        } else {
          (old @trials).get(name)
        }
    }

    if not @stands_by(branch) { continue }
    match @trials.get(branch) {
      none => @trials[branch] = :running(now)
      some(:running(since)) => {
        has_lasted = survey.began_at - since >= wave.trial_seconds * 1s
        if has_lasted and survey.holdings.get(branch)?.version == @version {
          @trials[branch] = :passed
        }
      }
      some(:passed) => {}
    }
  }
}

// Opens the next wave, if enough branches in the newest one have passed.
pub fn Rollout.widen(edit self) {
  claim @has_widened_if_earned(old @open_waves)
  claim @has_same_receipts(old self) and @state == old @state and identical(@trials, old @trials)

  if @state is not :active or @is_fully_open() { return }
  if @passes(@newest_wave()) >= @newest_wave().required { @open_waves += 1 }
}

pub spec fn Rollout.is_start_of(self, plan: Plan, saved_at: Moment) -> Bool {
  identical(@waves, plan.waves)
    and @saved_at == saved_at
    and @open_waves == 1
    and @state == :active
    and @accepted.is_empty()
    and @rejected.is_empty()
    and @trials.is_empty()
    and not @is_hurried
}

pub spec fn Rollout.is_same_list(self, before: Rollout) -> Bool {
  @version == before.version
    and @since_original == before.since_original
    and @saved_at == before.saved_at
    and identical(@waves, before.waves)
    and @is_hurried == before.is_hurried
}

pub spec fn Rollout.has_same_receipts(self, before: Rollout) -> Bool {
  @is_same_list(before)
    and identical(@accepted, before.accepted)
    and identical(@rejected, before.rejected)
}

pub spec fn Rollout.has_same_progress(self, before: Rollout) -> Bool {
  @open_waves == before.open_waves and identical(@trials, before.trials)
}

pub spec fn Rollout.differs_only_in_trials(self, before: Rollout) -> Bool {
  @has_same_receipts(before) and @state == before.state and @open_waves == before.open_waves
}

pub spec fn Rollout.has_run_trials(self, before: Rollout, survey: Survey, now: Moment) -> Bool {
  every wave in @waves {
    every branch in wave.branches {
      @trials.get(branch) == @next_trial(before.trials.get(branch), wave, branch, survey, now)
    }
  }
}

// A branch that has accepted and not rejected starts its trial now, if it hadn't. It passes if this
// survey began a whole trial after that, and found it on this exact version. Nothing else changes a
// trial.
spec fn Rollout.next_trial(
  self,
  was: Trial?,
  wave: Wave,
  branch: Str,
  survey: Survey,
  now: Moment,
) -> Trial? {
  if wave.trial_seconds == 0 or not @accepted.has(branch) or @rejected.has(branch) { return was }
  if was is none { return :running(now) }
  has_passed = was is some(:running(since))
    and survey.began_at.micros() >= since.micros() + wave.trial_seconds * 1_000_000
    and survey.holdings.get(branch)?.version == @version
  if has_passed { :passed } else { was }
}

// One more wave is open than `were_open` if enough of the last of those have accepted, not rejected
// and passed any trial that wasn't waived, and else none.
pub spec fn Rollout.has_widened_if_earned(self, were_open: Int) -> Bool {
  wave = @waves.get(were_open - 1) else return false
  in_favor = wave.branches.count(branch => {
    has_passed = wave.trial_seconds == 0 or @is_hurried or @trials.get(branch) == :passed
    @accepted.has(branch) and not @rejected.has(branch) and has_passed
  })

  is_earned = @state == :active and were_open < @waves.size and in_favor >= wave.required
  @open_waves == were_open + if is_earned { 1 } else { 0 }
}

// An order changes only the state, and not even that after a rollback.
pub spec fn Rollout.has_obeyed(self, before: Rollout, order: Order) -> Bool {
  has_ordered_state = match order {
    _ if before.state is :rolled_back(_) => @state == before.state
    :halt => @state == if before.state is :active { State.halted(:operator) } else { before.state }
    :resume => @state == :active
    :roll_back => @state == :rolled_back(:operator)
  }

  has_ordered_state and @has_same_receipts(before) and @has_same_progress(before)
}

// It's been hurried, and nothing else has changed.
pub spec fn Rollout.is_hurried_from(self, before: Rollout) -> Bool {
  identical(self, Rollout { ..before, is_hurried: true })
}

// It's rolled back with this reissue, unless it already was, and nothing else has changed.
pub spec fn Rollout.has_gone_back_with(self, before: Rollout, reissue: Number) -> Bool {
  was_rolled_back = before.state is :rolled_back(_)
  @state == if was_rolled_back { before.state } else { State.rolled_back(:reissue(reissue)) }
    and @has_same_receipts(before)
    and @has_same_progress(before)
}

// Each of these receipts that's for this exact version, from a branch that it had reached, has been
// added to those that `before` had. No other has.
pub spec fn Rollout.has_counted(self, before: Rollout, receipts: [Receipt]) -> Bool {
  has_acceptances = every branch: Text {
    @accepted.has(branch) == (before.accepted.has(branch) or before.hears(receipts, branch, true))
  }

  has_rejections = every branch: Text {
    @rejected.has(branch) == (before.rejected.has(branch) or before.hears(receipts, branch, false))
  }

  @is_same_list(before) and has_acceptances and has_rejections and @is_judged_since(before)
}

spec fn Rollout.hears(self, receipts: [Receipt], branch: Str, is_acceptance: Bool) -> Bool {
  @reaches(branch) and any receipt in receipts {
    receipt.branch == branch
      and receipt.version == @version
      and (receipt.verdict is :accepted) == is_acceptance
  }
}

// The state is what the plan's limits make of the rejections that have come since `before`, unless
// a reissue has taken it back first. The ledger's claims say when one does.
spec fn Rollout.is_judged_since(self, before: Rollout) -> Bool {
  must_roll_back = any wave in @waves { @against(wave) >= wave.roll_back_at }
  must_halt = any wave in @waves {
    @against(wave) >= wave.halt_at and @against(wave) > before.against(wave)
  }

  if before.state is not :rolled_back(_) and @state is :rolled_back(:reissue(_)) { return true }
  if before.state is not :rolled_back(_) and must_roll_back {
    @state == :rolled_back(:rejections)
  } else if before.state is :active and must_halt {
    @state == :halted(:rejections)
  } else {
    @state == before.state
  }
}

spec fn Rollout.against(self, wave: Wave) -> Int {
  wave.branches.count(branch => @rejected.has(branch))
}

// Counting receipts one at a time is the same as counting them together.
pub proof fn counts_one_more(
  first: Rollout,
  middle: Rollout,
  last: Rollout,
  receipts: [Receipt],
  at: Int,
) {
  require 0 <= at < receipts.size and middle.open_waves == first.open_waves
  require middle.has_counted(first, receipts[..at]) and last.has_counted(middle, [receipts[at]])

  claim last.has_counted(first, receipts[..at + 1])

  prove every wave in first.waves {
    first.against(wave) <= middle.against(wave) <= last.against(wave)
  }
}
