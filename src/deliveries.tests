// Plays random histories on a wave's folders, in which copies fail. The ledger says what each shop
// is due, and this checks what each is left with after every round.
import io
import system { FakeDisk }
import tasks
import ./archive { Archive }
import ./fleet { Fleet, Timeouts }
import ./ledger { Ledger }
import ./plan { Plan, Wave }
import ./probes { ProbeList, Probes }
import ./rollout { Receipt }
import ./version { Version }

with Fs, Disk, FileInfo, FileControl = FakeDisk.new()
with Probes = ProbeList.new()

type Shop = a | b | c | d | e | f | g

const batch_size = 3

// How many versions before the newest one.
type Age = Int where 0 <= it <= 2

type Step =
  | save
  | accept(Shop)
  | all_accept
  | reject(Shop)
  | roll_back(Age)
  | halt(Age)
  | block_or_clear(Shop)
  | block_all
  | clear_all
  | lose_from_archive(Age)
  | restart
  | start_afresh

type World {
  keep: plan.Count,
  fleet: Fleet,
  ledger: Ledger = Ledger.new(),
  saved: List<Version> = [],
  // These were saved before the office last started afresh.
  forgotten: Set<Version> = Set(),
  rolled_back: Set<Version> = Set(),
  rejections: Set<(Shop, Version)> = Set(),
  // These shops can't take a list that isn't in their folders already.
  blocked: Set<Shop> = Set(),
}

fn the_archive() -> Archive { Archive { folder: "office/state/lists" } }

fn new_fleet() -> Fleet {
  Fleet("branches", Timeouts { look: 5s, copy_list: 5s }, batch_size)
}

fn World.new(keep: plan.Count) -> World {
  for shop in Shop.all { io.make_folders("branches/{shop.name}/receipts") }
  io.make_folders("office/state/lists")
  World { keep, fleet: new_fleet() }
}

fn held_by(shop: Shop) -> Version? {
  Version.from_label(try (try Fs.files.get("branches/{shop.name}/current")).trim().utf8())
}

fn list_path(shop: Shop, list: Version) -> Path { "branches/{shop.name}/lists/{list.label()}.csv" }

fn has_copy(shop: Shop, list: Version) -> Bool { io.stat(list_path(shop, list))?.kind == :file }

fn World.unretired(self, age: Age) -> Version? {
  (try @ledger.rollouts.get(@ledger.rollouts.size - 1 - age)).version
}

fn World.play(edit self, step: Step) {
  match step {
    :save => {
      prices = "list {@saved.size}"
      branches = Set.of(Shop.all.map(shop => plan.BranchName(shop.name)))
      wave = Wave { branches, required: 1, halt_at: 9, roll_back_at: 9 }
      the_archive().store(version.checksum_of(prices), prices)
      @ledger.add(version.checksum_of(prices), Plan { waves: [wave] }, Moment.epoch())
      @saved.push(@ledger.latest() else panic("a list was just added"))
    }
    :accept(shop) => {
      held = held_by(shop) else return
      @ledger.record(Receipt { branch: shop.name, version: held, verdict: :accepted })
    }
    :all_accept => for shop in Shop.all { @play(:accept(shop)) }
    :reject(shop) => {
      held = held_by(shop) else return
      @ledger.record(Receipt { branch: shop.name, version: held, verdict: :rejected("no") })
      @rejections.add((shop, held))
    }
    :roll_back(age) => {
      list = @unretired(age) else return
      @ledger.obey(:roll_back, list.number)
      @rolled_back.add(list)
    }
    :halt(age) => {
      list = @unretired(age) else return
      if not @rolled_back.has(list) { @ledger.obey(:halt, list.number) }
    }
    :block_or_clear(shop) => if not @blocked.add(shop) { @blocked.swap_remove(shop) }
    :block_all => @blocked = Set.of(Shop.all)
    :clear_all => @blocked = Set()
    :lose_from_archive(age) => {
      list = @unretired(age) else return
      io.remove("office/state/lists/{list.checksum}", durable: false)
    }
    :restart => @fleet = new_fleet()
    :start_afresh => {
      io.remove_tree("office/state", durable: false)
      io.make_folders("office/state/lists")
      (@fleet, @ledger, @rolled_back, @rejections) = (new_fleet(), Ledger.new(), Set(), Set())
      @forgotten = Set.of(@saved)
      @play(:save)
    }
  }
}

// A copy is blocked by a folder that has its name.
fn World.arrange_blocks(self) {
  for shop in Shop.all {
    for list in @saved {
      if has_copy(shop, list) { continue }
      if @blocked.has(shop) {
        io.make_folders(list_path(shop, list), durable: false)
      } else {
        io.remove(list_path(shop, list), durable: false)
      }
    }
  }
}

fn World.can_get(self, shop: Shop, list: Version?) -> Bool {
  wanted = list else return true
  has_copy(shop, wanted)
    or (not @blocked.has(shop) and the_archive().has_whole_list(wanted.checksum))
}

fn World.is_bad(self, shop: Shop, list: Version?) -> Bool {
  held = list else return false

  // By then, nothing tells it from a list that was rolled back and retired.
  if @forgotten.has(held) { return held.number <= @ledger.retired }
  @rolled_back.has(held) or @rejections.has((shop, held))
}

// What a shop held as a round began, and what it should be left with once it has had its turn.
data Outlook { shop: Shop, held: Version?, due: Version?, right: Version? }

fn World.outlook(self, shop: Shop) -> Outlook {
  (held, last_good) = (held_by(shop), @ledger.last_good(shop.name))
  due: Version? = match @ledger.due(shop.name, held) {
    :list(list) => list
    :no_list => none
    :as_it_is => held
  }

  right = if @can_get(shop, due) {
    due
  } else if @is_bad(shop, held) and @can_get(shop, last_good) {
    last_good
  } else {
    held
  }

  Outlook { shop, held, due, right }
}

// Returns how many shops got a list that had to wait for a batch, or none if no more rounds are
// needed.
fn World.check_round(edit self) -> Int? {
  @ledger.retire(@keep)
  @arrange_blocks()
  outlooks = Shop.all.map(shop => @outlook(shop))
  sightings = @fleet.look(@ledger.branches())
  is_done = @fleet.serve(@ledger, sightings, the_archive())
  var further = 0
  for Outlook { shop, held, due, right } in outlooks {
    if is_done or @is_bad(shop, held) {
      expect held_by(shop) == right
      expect (@fleet.contacts[shop.name].trouble is some(:not_updated(_))) == (right != due)
    } else {
      expect held_by(shop) == right or held_by(shop) == held
    }

    if held_by(shop) is some(now) and held != now and not @is_bad(shop, held) { further += 1 }
  }

  expect further <= batch_size
  _ = tasks.sleep(1s)
  if is_done { none } else { further }
}

// The shops that fail may cost a round for each batch of them, but no more.
fn World.check_rounds_until_done(edit self) {
  var short_rounds = 0
  while @check_round() is some(further) {
    if further < batch_size { short_rounds += 1 }
    expect short_rounds <= Shop.all.size.ceil_div(batch_size)
  }
}

// What happens before the next round, and whether the watcher then has time to serve every shop.
data Turn { step: Step, next_step: Step? = none, is_long: Bool = true }

type History = List<Turn> where it.size <= 12

type Keep = Int where 1 <= it <= 3

test "whichever copies fail, each shop gets the best list that it can, a batch at a time" (
  history: History,
  keep: Keep,
) {
  var world = World(keep)

  // A history begins with the shops on a list that they haven't answered, and a newer one due.
  start: List<Turn> = [
    Turn { step: :save },
    Turn { step: :all_accept, next_step: :save },
    Turn { step: :block_all, next_step: :save },
  ]

  for Turn { step, next_step, is_long } in start + history {
    world.play(step)
    if next_step is some(next) { world.play(next) }
    if is_long { world.check_rounds_until_done() } else { _ = world.check_round() }
  }
}
