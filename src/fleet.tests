// Visits a wave that's wider than one batch, a round at a time.
import file_details
import system { FakeDisk }
import ./plan { Plan, Wave }
import ./probes { ProbeList }
import ./rollout { Receipt }

with Fs, Disk, FileInfo, FileControl = FakeDisk.new()
with Probes = ProbeList.new()

type Chain { shops: List<Text>, archive: Archive, fleet: Fleet, ledger: Ledger = Ledger.new() }

fn Chain.new() -> Chain {
  shops = List.filled_by(promised_batch_size + 6, index => "shop{index}")
  for shop in shops { io.make_folders("branches/{shop}/receipts") }
  io.make_folders("office/state/lists")
  fleet = Fleet("branches", Timeouts { look: 5s, copy_list: 5s })
  Chain { shops, archive: Archive { folder: "office/state/lists" }, fleet }
}

fn Chain.release(edit self, prices: Str) {
  var branches = Set<plan.BranchName>()
  for shop in @shops { branches.add(shop) }
  checksum = version.checksum_of(prices)
  @archive.store(checksum, prices)
  @ledger.add(checksum, Plan { waves: [Wave { branches, required: 1 }] }, Moment.epoch())
}

// Returns how many shops then have this version.
fn Chain.serve_round(edit self, number: Int) -> Int {
  _ = tasks.sleep(1s)
  sightings = @fleet.look(@shops)
  _ = @fleet.serve(@ledger, sightings, @archive)
  @shops.count(shop => {
    @fleet.branch(shop).look().pointer is :readable(some(held), true) and held.number == number
  })
}

test "a new list waits its turn, but a rollback reaches every branch in one round" {
  var chain = Chain.new()
  chain.release("A")
  expect chain.serve_round(1) == 64 and chain.serve_round(1) == 70
  first = chain.ledger.rollouts[0].version
  chain.ledger.record_all(chain.shops.map(branch => Receipt {
    branch,
    version: first,
    verdict: :accepted,
  }))

  chain.release("B")
  expect chain.serve_round(2) == 64 and chain.serve_round(2) == 70
  chain.ledger.obey(:roll_back, 2)
  expect chain.serve_round(1) == 70
}

test "a whole batch of branches that can't be written to doesn't keep the rest waiting" {
  var chain = Chain.new()
  for shop in chain.shops[..promised_batch_size] { io.save("branches/{shop}/lists", "in the way") }
  chain.release("A")
  expect chain.serve_round(1) == 6
}

test "branches that keep failing don't take most of every batch from those that have recovered" {
  var chain = Chain.new()
  chain.fleet.batch_size = 4
  for shop in chain.shops { io.save("branches/{shop}/lists", "in the way") }
  chain.release("A")
  expect chain.serve_round(1) == 0
  for shop in chain.shops[3..] { io.remove("branches/{shop}/lists") }
  expect [1, 5, 9].all(count => chain.serve_round(1) == count)
}

test "a delivery that fails after it has changed `current` counts toward the batch" {
  var chain = Chain.new()
  chain.fleet.batch_size = 1
  chain.shops.truncate(3)
  chain.release("A")
  Fs.failing_changes = [each(0..16)]
  expect chain.serve_round(1) == 1
}

test "a second name for a folder isn't heard while the first is left alone after hanging" {
  var chain = Chain.new()
  names: List<Text> = ["a", "z"]
  file_details.make_symlink("shop0", "branches/a")
  expect chain.fleet.look(names).keys() == ["a"]
  chain.fleet.contacts["a"].mark_hung(Clock.monotonic())
  file_details.make_symlink("shop0", "branches/z")
  expect chain.fleet.look(names).is_empty()

  // A branch that's no longer in any plan has no say.
  expect chain.fleet.look(names[1..]).keys() == ["z"]
}
