// The watcher works in rounds. Each reads the folders as they are, saves what that changes in the
// ledger, and only then writes to the branches. So a restart is just another round.
import error
import io
import system
import tasks
import ./archive { Archive }
import ./branch { Sighting }
import ./contact { Contact }
import ./fleet { Fleet, Timeouts }
import ./intake { Intake }
import ./ledger { Ledger }
import ./office { Known, LostLedger, Office }
import ./plan { Plan }
import ./probes { ProbeList, Probes }
import ./rollout { Holding, Receipt, Survey }
import ./silence
import ./status { Status }
import ./version { Checksum }
import ./wakeups { Wakeups }

pub data Settings {
  office: Office,
  branches: Path,
  poll: Duration,
  settle: Duration,
  timeouts: Timeouts,
  keep: plan.Count,
}

type Watcher {
  settings: Settings,
  // These keep other watchers out. One whose folder was lost is kept, in case that's put back.
  locks: List<io.Lock>,
  known: Known,
  intake: Intake,
  wakeups: Wakeups,
  fleet: Fleet,
  // The last round's headlines.
  logged: Set<Text> = Set(),
  // The longest that the watcher may wait before its next round.
  pause: Duration = 0s,
}

// A list that's been copied to the archive, and the plan that it will follow.
data NewList { checksum: Checksum, plan: Plan }

pub fn run(settings: Settings) {
  settings.office.make_state_folders(landmark: settings.office.plan_file())
  var watcher = Watcher {
    settings,
    locks: [settings.office.lock_out_watchers()],
    known: Known { ledger: settings.office.load_ledger(), is_saved: false },
    intake: Intake(settings.office, settings.settle),
    wakeups: Wakeups.new(),
    fleet: Fleet(settings.branches, settings.timeouts),
  }

  with Probes = ProbeList.new() {
    tasks.cancel_when(() => watcher.run_rounds(), () => probes.run(settings.branches))
  }
}

fn Watcher.run_rounds(edit self) {
  while not tasks.is_canceled() {
    @pause = @settings.poll
    @round()
    for change in @wakeups.wait(@pause) { @intake.notice(change) }
  }
}

fn Watcher.round(edit self) {
  var problems = List<Text>()
  @regain_state() catch e { problems.push("{e}") }
  _ = @wakeups.watch(:office, @settings.office.folder)
  _ = @wakeups.watch(:state, @settings.office.state_folder())

  // A list that can't be taken in mustn't hold up the rollouts that are under way.
  new_list = @take_in_list() catch e {
    problems.push("{e}")
    none
  }

  // Trials and deadlines are judged by the time before the receipts are read. Otherwise a round
  // that a hung mount held up would overlook a receipt that was written in time.
  (began_at, began) = (Clock.now(), Clock.monotonic())
  var sightings = @look_at_branches()
  var receipts = receipts_in(sightings)
  recovery = @fleet.recover_lists(edit receipts, @known.ledger.past, @settings.office.archive())
  problems += recovery.problems

  // A branch that has just hung is still heard, but it isn't timed or served.
  if not recovery.hung.is_empty() { sightings.retain((name, _) => not recovery.hung.has(name)) }
  survey = Survey { began_at, holdings: holdings_in(sightings, @fleet.contacts, began) }
  @decide_and_deliver(new_list, receipts, sightings, survey) catch e {
    problems.push(match e {
      LostLedger(loss) => "{loss}. {@settings.office.rescue_ledger(@known)}"
      else => "{e}"
    })
  }

  @report(problems, began_at)
}

// Makes the folders and the lock again, if they've been lost.
fn Watcher.regain_state(edit self) {
  if not @settings.office.archive().exists() {
    // An office that has gone may be a mount, and its state may come back with it.
    @settings.office.make_state_folders(landmark: @settings.office.folder)
  }

  if @settings.office.has_lock_file() { return }
  @locks.push(@settings.office.lock_out_watchers())
  @wakeups.forget(:state)
}

fn Watcher.take_in_list(edit self) -> NewList? {
  match @intake.look() {
    :nothing => none
    :unfinished(delay) => {
      @pause = min(@pause, delay)
      none
    }
    :left_open => {
      @pause = min(@pause, @settings.settle)
      fail error.other("prices.csv seems to be open for writing, so it hasn't been released")
    }
    :saved(prices) => {
      checksum = version.checksum_of(prices)

      // A new list is offered in every round until it's seen here, so a failed save can't lose it.
      // This asks the disk, since a save that was reported as failed may have added it anyway.
      if not @settings.office.load_ledger(@known).is_new(checksum) {
        if not @settings.office.archive().has_whole_list(checksum) {
          @archive_saved_list(checksum, prices)
        }

        @intake.mark_handled()
        return none
      }

      plan = @settings.office.read_plan()
      @archive_saved_list(checksum, prices)
      NewList { checksum, plan }
    }
  }
}

fn Watcher.archive_saved_list(self, checksum: Checksum, prices: [u8]) {
  @settings.office.save_ledger_before_first_list()
  @settings.office.archive().store(checksum, prices)
}

fn Watcher.look_at_branches(edit self) -> Map<Text, Sighting> {
  sightings = @fleet.look(@known.ledger.branches())

  // Adding a watch has no time limit, so a mount that hung just then would stop every round.
  for name, sighting in sightings {
    if sighting.is_mount { continue }
    if @wakeups.watch(:receipts(name), @fleet.branch(name).receipts_folder()) { @pause = 0s }
  }

  sightings
}

fn Watcher.decide_and_deliver(
  edit self,
  new_list: NewList?,
  receipts: [Receipt],
  sightings: Map<Text, Sighting>,
  survey: Survey,
) {
  // Branches are served, and lists removed, only by a ledger that has been saved.
  claim before Fleet.serve(_, served, _, _) {
    last Office.change_ledger returned saved and identical(saved, served)
  }

  claim before Archive.remove_lists_except(_, needed) {
    last Office.change_ledger returned saved and identical(needed, saved.checksums())
  }

  decided = @settings.office.change_ledger(@known, (edit saved) => {
    decide(edit saved, new_list, receipts, survey, Clock.now())
    saved.retire(@settings.keep)
  })

  // A new version's plan may name branches that this round didn't look at.
  if decided.latest() != @known.ledger.latest() { @pause = 0s }
  @known = Known { ledger: decided, is_saved: true }
  archive = @settings.office.archive()
  if not @fleet.serve(@known.ledger, sightings, archive) { @pause = 0s }
  archive.remove_lists_except(@known.ledger.checksums())
}

fn receipts_in(sightings: Map<Text, Sighting>) -> List<Receipt> {
  claim every receipt: Receipt {
    result.has(receipt) == any _, sighting in sightings { sighting.receipts.has(receipt) }
  }

  var receipts = List<Receipt>()
  for _, sighting in sightings { receipts.extend(sighting.receipts) }
  receipts
}

fn holdings_in(
  sightings: Map<Text, Sighting>,
  contacts: Map<Text, Contact>,
  began: MonotonicTime,
) -> Map<Text, Holding> {
  // These are just the branches that were seen with the list that `current` names.
  claim every name: Text {
    if sightings.get(name)?.pointer is some(:readable(some(held), true))
        and contacts.get(name)?.held_since is some(since) {
      result.get(name) == Holding { version: held, held_for: began - since }
    } else {
      not result.has(name)
    }
  }

  var holdings = Map<Text, Holding>()
  for name, sighting in sightings {
    :readable(some(held), true) = sighting.pointer else continue
    since = contacts[name].held_since else panic("a look times each branch that has its list")
    holdings[name] = Holding { version: held, held_for: began - since }
  }

  holdings
}

// Widening comes last, so a rejection or a newer list wins over acceptances in the same round.
fn decide(
  edit saved: Ledger,
  new_list: NewList?,
  receipts: [Receipt],
  survey: Survey,
  now: Moment,
) {
  // Each version counts its own receipts and its silent branches, and is halted or rolled back at
  // its plan's limits.
  spec heard = receipts + silence.rejections((old saved).rollouts, survey, receipts)
  claim saved.has_heard_about_past(old saved, heard)
  claim every index, before in (old saved).rollouts {
    saved.rollouts[index].has_counted(before, heard)
  }

  // Its trials are judged once those receipts are in.
  claim every index, before in (old saved).rollouts {
    saved.rollouts[index].has_run_trials(before, survey, now)
  }

  // Only the newest widens, and it does if it has earned that once all the receipts are in.
  claim every index, before in (old saved).rollouts {
    if index == saved.rollouts.size - 1 {
      saved.rollouts[index].has_widened_if_earned(before.open_waves)
    } else {
      saved.rollouts[index].open_waves == before.open_waves
    }
  }

  // Hurried or not, no wave opens without its acceptances. Unless it's hurried, that many branches
  // had passed already, or have now been found on the version a whole trial after they accepted it.
  claim every index, before in (old saved).rollouts {
    after = saved.rollouts[index]
    wave = before.waves[before.open_waves - 1]
    after.open_waves == before.open_waves
      or wave.required <= wave.branches.count(branch => {
        has_lasted = match before.trials.get(branch) {
          some(:passed) => true
          some(:running(since)) => survey.holdings.get(branch)?.version == before.version
            and survey.began_at - since >= wave.trial_seconds * 1s
          none => false
        }

        after.accepted.has(branch)
          and not after.rejected.has(branch)
          and (has_lasted or before.is_hurried or wave.trial_seconds == 0)
      })
  }

  // A list that's held back makes no version, even if that's only since prices.csv was read. A new
  // one starts at its first wave, with no receipts, and is tied to no other.
  spec is_released = new_list is some(list) and (old saved).is_new(list.checksum)
  claim saved.rollouts.size == (old saved).rollouts.size + if is_released { 1 } else { 0 }
  claim if is_released and new_list is some(list) {
    saved.rollouts.last() is some(added)
      and added.version.checksum == list.checksum
      and added.since_original == 0
      and added.is_start_of(list.plan, now)
  }

  saved.record_all(receipts + silence.rejections(saved.rollouts, survey, receipts))
  saved.run_trials(survey, now)
  if new_list is some(list) and saved.is_new(list.checksum) {
    saved.add(list.checksum, list.plan, now)
  }

  saved.widen()
}

fn Watcher.report(edit self, problems: [Text], surveyed_at: Moment) {
  status = Status { ledger: @known.ledger, contacts: @fleet.contacts, problems, surveyed_at }
  var headlines = status.headlines()
  @settings.office.save_status(status.page(Clock.now())) catch e { headlines.add("{e}") }
  for line in headlines {
    if not @logged.has(line) { Log.line(system.unquoted_line(line)) }
  }

  @logged = headlines
}
