// Plays random histories against the ledger, and against a model that keeps every receipt and
// recounts them whenever it's asked.
import ./contact { Contact }
import ./ledger { Ledger, Refusal }
import ./plan { Plan, Wave }
import ./rollout { Holding, Order, Receipt, Survey, Verdict }
import ./samples { numbered }
import ./silence
import ./status { Status }
import ./version

table Shop | wave: Int {
  a        | 0
  b        | 0
  c        | 0
  d        | 1
  e        | 1
  f        | 2
}

const required: List<Int> = [2, 1, 1]

// How many versions before the newest one.
type Age = Int where 0 <= it <= 6

type Few = Int where 0 <= it <= 3

type Step =
  | save
  | reissue(Age)
  // Halts the versions that are in the way first.
  | force_reissue(Age)
  | accept(Shop)
  | all_accept
  | reject(Shop)
  | late_receipt(Shop, Age, is_accepted: Bool)
  | go_offline_or_return(Shop)
  | order(Order, Age)
  | hurry(Age)
  | wait(seconds: Few)

// These are each wave's, in seconds. A deadline of 0 is none.
data Times { trials: [Few; 3] = [0; 3], deadlines: [Few; 3] = [0; 3] }

data Model {
  times: Times,
  seconds: Int = 0,
  saves: Int = 0,
  // The next version to have each one's list, if there's been a reissue since.
  next_issues: Map<Int, Int> = Map(),
  acceptances: Set<(Shop, Int)> = Set(),
  rejections: Set<(Shop, Int)> = Set(),
  // These came after their versions were retired, so they only concern their own shops.
  late_acceptances: Set<(Shop, Int)> = Set(),
  late_rejections: Set<(Shop, Int)> = Set(),
  // The oldest version that each shop could still go back to.
  oldest_kept: Map<Shop, Int> = Map(),
  ordered_back: Set<Int> = Set(),
  halted: Set<Int> = Set(),
  // Each shop with each version that it was ever given.
  given: Set<(Shop, Int)> = Set(),
  held: Map<Shop, Int> = Map(),
  offline: Set<Shop> = Set(),
  // When each acceptance was first heard, and those that have passed their trials.
  accepted_at: Map<(Shop, Int), Int> = Map(),
  passes: Set<(Shop, Int)> = Set(),
  hurried: Set<Int> = Set(),
  // When each shop last got a different version, or came back online.
  waiting_since: Map<Shop, Int> = Map(),
}

fn count_in_wave(receipts: Set<(Shop, Int)>, wave: Int, number: Int) -> Int {
  Shop.all.count(shop => shop.wave == wave and receipts.has((shop, number)))
}

fn Model.last_issue(self, number: Int) -> Int {
  if @next_issues.get(number) is some(next) { @last_issue(next) } else { number }
}

fn Model.is_rolled_back(self, number: Int) -> Bool {
  @ordered_back.has(number)
    or [0, 1, 2].any(wave => count_in_wave(@rejections, wave, number) >= 2)
    or (@next_issues.get(number) is some(next) and @is_rolled_back(next))
}

// Returns whether the shop rejected this version, or a reissue of it.
fn Model.is_rejected_in(self, receipts: Set<(Shop, Int)>, shop: Shop, number: Int) -> Bool {
  receipts.has((shop, number))
    or (@next_issues.get(number) is some(next) and @is_rejected_in(receipts, shop, next))
}

fn Model.is_good(self, shop: Shop, number: Int) -> Bool {
  not @is_rolled_back(number)
    and not @is_rejected_in(@rejections, shop, number)
    and not @is_rejected_in(@late_rejections, shop, number)
}

// The good versions that the shop has accepted, however late, from the oldest that's kept.
fn Model.good_versions(self, shop: Shop) -> List<Int> {
  List.filled_by(@saves, index => index + 1).filter(number => {
    is_accepted = @acceptances.has((shop, number)) or @late_acceptances.has((shop, number))
    is_accepted and @is_good(shop, number) and number >= (@oldest_kept.get(shop) else 1)
  })
}

fn Model.last_good(self, shop: Shop) -> Int? { @good_versions(shop).last() }

// Behind a shop's last good list, only one more that's retired is kept.
fn Model.forget(edit self, shop: Shop, retired: Int) {
  good = @last_good(shop) else return
  spare = @good_versions(shop)
    .last_where(number => @last_issue(number) != @last_issue(good) and number <= retired)
  if spare is some(number) { @oldest_kept[shop] = number }
}

fn Model.has_passed_waves_before(self, shop: Shop, number: Int) -> Bool {
  every wave in 0..shop.wave {
    has_trial = @times.trials[wave] > 0 and not @hurried.has(number)
    count_in_wave(@acceptances, wave, number) >= required[wave]
      and (not has_trial or count_in_wave(@passes, wave, number) >= required[wave])
  }
}

fn Model.answer(edit self, edit real: Ledger, shop: Shop, number: Int, is_accepted: Bool) {
  if not @given.has((shop, number)) or @offline.has(shop) { return }
  verdict: Verdict = if is_accepted { :accepted } else { :rejected("no") }
  real.record(Receipt { branch: shop.name, version: numbered(number), verdict })
  if number <= real.retired {
    edit late = if is_accepted { @late_acceptances } else { @late_rejections }
    late.add((shop, number))
  } else if is_accepted {
    if @acceptances.add((shop, number)) { @accepted_at[(shop, number)] = @seconds }
  } else if @rejections.add((shop, number)) {
    @halted.add(number)
  }
}

fn three_waves(times: Times) -> Plan {
  waves = List.filled_by(3, wave => Wave {
    branches: Set.of(Shop.all.filter(shop => shop.wave == wave).map(shop => Text(shop.name))),
    required: required[wave],
    trial_seconds: times.trials[wave],
    answer_seconds: plan.AnswerSeconds.of(times.deadlines[wave]),
  })

  Plan { waves }
}

fn Model.reissue(edit self, edit real: Ledger, number: Int) {
  var refusal: Refusal? = none
  for newer in number + 1..=@saves {
    if not @halted.has(newer) and not @is_rolled_back(newer) { refusal = :in_the_way(newer) }
  }

  if number <= real.retired { refusal = :unknown_version }
  before = copy real
  real.reissue(number, three_waves(@times), Moment.epoch()) catch e {
    expect refusal == e and real == before
    return
  }

  expect refusal is none
  @saves += 1
  @next_issues[@last_issue(number)] = @saves
}

fn Model.play(edit self, edit real: Ledger, step: Step) {
  match step {
    :save => {
      real.add(numbered(1).checksum, three_waves(@times), Moment.epoch())
      @saves += 1
    }
    :reissue(age) => @reissue(edit real, version.Number.of(@saves - age) else return)
    :force_reissue(age) => {
      for newer in 0..age { @play(edit real, :order(:halt, newer)) }
      @play(edit real, :reissue(age))
    }
    :accept(shop) => @answer(edit real, shop, @held.get(shop) else 0, true)
    :all_accept => for shop in Shop.all { @answer(edit real, shop, @held.get(shop) else 0, true) }
    :reject(shop) => @answer(edit real, shop, @held.get(shop) else 0, false)
    :late_receipt(shop, age, is_accepted) => @answer(edit real, shop, @saves - age, is_accepted)
    :go_offline_or_return(shop) => if not @offline.add(shop) {
      @offline.swap_remove(shop)
      @waiting_since[shop] = @seconds
    }
    :wait(seconds) => @seconds += seconds
    :hurry(age) => {
      number = version.Number.of(@saves - age) else return
      if age > 0 or @is_rolled_back(number) {
        expect real.hurry(number) fails _
      } else {
        real.hurry(number)
        @hurried.add(number)
      }
    }
    :order(order, age) => {
      number = @saves - age
      if number <= real.retired or @is_rolled_back(number) { return }
      real.obey(order, number)
      match order {
        :halt => @halted.add(number)
        :resume => @halted.swap_remove(number)
        :roll_back => @ordered_back.add(number)
      }
    }
  }
}

// Judges the deadlines and the trials of the shops that are online, as a round does.
fn Model.survey(edit self, edit real: Ledger) {
  var survey = Survey { began_at: Moment.from_seconds(@seconds), holdings: Map() }
  for shop in Shop.all {
    number = @held.get(shop) else continue
    if @offline.has(shop) { continue }
    waited = @seconds - @waiting_since[shop]
    survey.holdings[shop.name] = Holding { version: numbered(number), held_for: waited * 1s }
    if number <= real.retired or @rejections.has((shop, number)) { continue }

    if @accepted_at.get((shop, number)) is some(start) {
      if @seconds - start >= @times.trials[shop.wave] { @passes.add((shop, number)) }
    } else if 0 < @times.deadlines[shop.wave] <= waited {
      @rejections.add((shop, number))
      @halted.add(number)
    }
  }

  real.record_all(silence.rejections(real.rollouts, survey, []))
  real.run_trials(survey, survey.began_at)
}

// Gives the shop what the ledger says, and checks that against the rules.
fn Model.serve(edit self, real: Ledger, shop: Shop) {
  before = @held.get(shop)
  after: Int? = match real.due(shop.name, before.map(number => numbered(number))) {
    :list(due) => due.number
    :no_list => none
    :as_it_is => before
  }

  // Either it has its last good list, or one that's newer and has passed the earlier waves.
  expect real.last_good(shop.name)?.number == @last_good(shop)
  if after != @last_good(shop) {
    number = after else panic("a shop that accepted a good list was left with none")
    expect number > (@last_good(shop) else 0)
    expect @is_good(shop, number) and @has_passed_waves_before(shop, number)
    expect after == before or not @halted.has(number)

    // Going back is only ever to the last good list.
    expect number >= (before else 0)
  }

  // The newest list isn't held back without a reason.
  is_healthy = not @halted.has(@saves) and Shop.all.all(each => @is_good(each, @saves))
  if is_healthy and @has_passed_waves_before(shop, @saves) { expect after == @saves }

  if after != before { @waiting_since[shop] = @seconds }
  if after is some(number) {
    expect not @late_rejections.has((shop, number))
    @held[shop] = number
    @given.add((shop, number))
  } else {
    @held.swap_remove(shop)
  }
}

// The status file may say that it doesn't know about a retired list, but nothing that's false.
fn Model.check_status(self, real: Ledger, shop: Shop) {
  number = @held.get(shop) else return
  var contact = Contact.new()
  contact.mark_seen(numbered(number), true, Clock.monotonic())
  contacts = Map.of_pairs([(Text(shop.name), contact)])
  page = Status { ledger: real, contacts, problems: [], surveyed_at: Moment.epoch() }.page(
    Moment.epoch()
  )

  is_known = number > real.retired or @good_versions(shop).has(number)
  answer = if not is_known {
    "?"
  } else if number <= real.retired or @acceptances.has((shop, number)) {
    "yes"
  } else {
    "not yet"
  }

  last_good = if @last_good(shop) is some(good) { "{good}" } else { "-" }
  words = page.words().list().join(" ") + " "
  expect words.contains("NOTES {shop.name} {number} {answer} {last_good} ")
}

// Returns whether a version before this one has been reissued as this, or as a later one.
fn Model.is_tied_across(self, number: Int) -> Bool {
  @next_issues.any((earlier, next) => earlier < number <= next)
}

// Only a rollback passes from a reissue to what it copied, and the two are retired together.
fn Model.check_versions(self, real: Ledger, keep: Int) {
  for each in real.rollouts {
    number = each.version.number
    expect (each.state is :rolled_back(_)) == @is_rolled_back(number)
    expect (each.state is :halted(_)) == (@halted.has(number) and not @is_rolled_back(number))
    expect each.accepted.size == Shop.all.count(shop => @acceptances.has((shop, number)))
    expect each.rejected.size == Shop.all.count(shop => @rejections.has((shop, number)))
    for index, wave in each.waves {
      is_waived = @times.trials[index] == 0 or @hurried.has(number)
      passes = (if is_waived { @acceptances } else { @passes }).difference(@rejections)
      expect each.passes(wave) == count_in_wave(passes, index, number)
    }
  }

  expect not @is_tied_across(real.retired + 1)
  for index, each in real.rollouts {
    if index == 0 or @is_tied_across(each.version.number) { continue }
    expect real.rollouts[index..].count(newer => newer.went_everywhere()) < keep
  }
}

type Keep = Int where 1 <= it <= 4

fn check_history(steps: [Step], keep: Keep, times: Times = Times {}) {
  var model = Model { times }, real = Ledger.new()
  start: List<Step> = [:save, :all_accept]
  for step in start + steps {
    before = copy real
    model.play(edit real, step)
    model.survey(edit real)
    real.widen()
    real.retire(keep)
    expect real.remembers(before)
    model.check_versions(real, keep)
    for shop in Shop.all {
      model.forget(shop, real.retired)
      model.check_status(real, shop)
      if not model.offline.has(shop) { model.serve(real, shop) }
    }
  }
}

test "whatever happens, each branch has a list that the rules allow" (
  steps: List<Step>,
  keep: Keep,
) {
  check_history(steps, keep)
}

// Each becomes five steps, and the model recounts the whole history after every one.
type Interruptions = List<Step> where it.size <= 40

// Random steps seldom outlast a trial, so these come among steps that take a list to every wave.
test "with trials and deadlines too, each branch has a list that the rules allow" (
  interruptions: Interruptions,
  times: Times,
  keep: Keep,
) {
  var steps = List<Step>()
  for step in interruptions {
    steps += [step, :accept(:a), :accept(:b), :wait(1), :accept(:d)]
  }

  check_history(if each(true, false) { steps } else { interruptions }, keep, times)
}

// Random steps seldom retire a version, so these histories are made of whole releases.
type Absence {
  // Each list that the shop got before it left.
  before: List<Release>,
  lists_missed: Few,
  // What it turns out to have written, to the versions that it had, counting back from the last.
  receipts: List<(Few, Bool)>,
  rollbacks: Few,
} where before.size <= 4 and receipts.size <= 4

// It's a new list, unless it reissues the version of that age.
data Release { reissues: Few?, is_answered: Bool, is_rolled_back: Bool }

fn accepted_by_others() -> List<Step> { [:accept(:a), :accept(:b), :accept(:d)] }

test "however long a branch is away, what it wrote there decides what it goes back to" (
  absence: Absence,
  keep: Keep,
) {
  shop = each(Shop.c, Shop.f)
  var steps: List<Step> = [:all_accept, :all_accept]
  for release in absence.before {
    steps.push(if release.reissues is some(age) { :force_reissue(age) } else { :save })
    steps.append(accepted_by_others())
    if release.is_answered { steps.push(:accept(shop)) }
    if release.is_rolled_back { steps.push(:order(:roll_back, 0)) }
  }

  steps.push(:go_offline_or_return(shop))
  for _ in 0..absence.lists_missed { steps += [Step.save] + accepted_by_others() }
  steps.push(:go_offline_or_return(shop))
  for (age, is_accepted) in absence.receipts {
    steps.push(:late_receipt(shop, age + absence.lists_missed, is_accepted))
  }

  for age in 0..absence.rollbacks { steps.push(:order(:roll_back, age)) }
  check_history(steps, keep)
}
