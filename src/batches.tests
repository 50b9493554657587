// A wave of 500 branches, with the real watcher on a simulated machine.
import io
import json
import server/scenarios { HostProcess, wait }
import ./chain {
  accept, bring_online, held_label, label, reject, save_list, save_plan, start_watcher, status,
  with_chain,
}
import ./rows { state }

with scenarios

const options = "--poll 1m --settle 100ms"

fn shops() -> List<Text> { List.filled_by(500, index => "s{index}") }

fn holders(number: Int, prices: Str) -> List<Text> {
  wanted = label(number, prices)
  shops().filter(shop => held_label(shop) == wanted)
}

// All of them have accepted versions 1 and 2, which are A and B.
fn with_wide_wave(scene: fn(HostProcess)) {
  with_chain(() => {
    for shop in shops() { bring_online(shop) }
    plan = `{"waves": [{"branches": SHOPS, "required": 400}]}`
    save_plan(plan.replace("SHOPS", json.encode(shops())))
    process = start_watcher(options)
    for prices in ["A", "B"] {
      save_list(prices)
      wait(3s)
      accept(shops().join(" "))
    }

    wait(1s)
    expect holders(2, "B").size == 500
    scene(process)
  })
}

fn block_of_3(shop: Str) -> Path { "branches/{shop}/lists/{label(3, "C")}.csv" }

fn save_while_all_are_blocked() {
  for shop in shops() { io.make_folders(block_of_3(shop), durable: false) }
  save_list("C")
  wait(3s)
  expect status().count("can't be updated") == 500
}

fn reject_at_once(number: Int, prices: Str) {
  while held_label("s0") != label(number, prices) { wait(20ms) }
  reject("s0")
  wait(3s)
  expect state(number) == "halted by rejections"
}

test "after every copy has failed for a while, an early rejection still stops the rest" {
  set_time_limit(120s)
  with_wide_wave(_ => {
    save_while_all_are_blocked()
    for shop in shops() { io.remove(block_of_3(shop), durable: false) }
    reject_at_once(3, "C")
    expect holders(3, "C").size == 63 and holders(2, "B").size == 437
  })
}

test "branches that keep failing don't hold up those that have recovered" {
  set_time_limit(120s)
  with_wide_wave(_ => {
    save_while_all_are_blocked()
    for shop in shops()[100..] { io.remove(block_of_3(shop), durable: false) }

    // They all get it after the next poll, and before the one after that.
    wait(1m)
    expect holders(3, "C") == shops()[100..]
    expect status().count("can't be updated") == 100
  })
}

test "after starting afresh, an early rejection still stops the rest" {
  set_time_limit(120s)
  with_wide_wave(process => {
    process.signal(:kill)
    io.remove_tree("office/state")
    save_list("C")
    _ = start_watcher(options)
    reject_at_once(1, "C")
    expect holders(1, "C").size == 63 and holders(2, "B").size == 436
  })
}
