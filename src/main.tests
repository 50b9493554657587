// These tests run the real main on a simulated machine.
import file_details
import io
import json
import server/scenarios {
  CommandResult, main_host, read_file, remove_file, run_command, wait, write_file,
}
import ./chain {
  accept, bring_online, expect_picture, held_label, label, order, reject, release_everywhere,
  restart, save_list, save_plan, start_watcher, status, with_chain,
}
import ./five { expect_five_hold, with_overtaken_list }
import ./rows { notes }

with scenarios

test "check describes the plan, or says what's wrong with it" {
  with_chain(() => {
    expect run_command("check office") == CommandResult {
      stdout: """
        wave 1: needs 2 of 3 to accept, halts at 1 rejection, rolls back at 2
        wave 2: needs 1 of 2 to accept, halts at 1 rejection, rolls back at 2
        wave 3: needs 1 of 1 to accept, halts at 1 rejection, rolls back at 2

        """,
    }

    save_plan(`{"waves": []}`)
    expect run_command("check office") == CommandResult {
      exit_code: 1,
      stderr: "price-waves: \"waves.json\": \"waves\": needs at least one wave\n",
    }
  })
}

fn check_wave_with(fields: Str) -> CommandResult {
  plan = `{"waves": [{"branches": ["a"], "required": 1, FIELDS}]}`
  save_plan(plan.replace("FIELDS", fields))
  run_command("check office")
}

test "check prints a wave's times, if they're set" {
  with_chain(() => {
    limits = "wave 1: needs 1 of 1 to accept, halts at 1 rejection, rolls back at 2"
    for (fields, times) in [
      (`"trial_seconds": 0`, ""),
      (`"trial_seconds": 604800`, ", has a trial of 604800 s"),
      (`"answer_seconds": 604800`, ", needs an answer in 604800 s"),
      (`"trial_seconds": 1, "answer_seconds": 1`, ", has a trial of 1 s, needs an answer in 1 s"),
    ] {
      expect check_wave_with(fields) == CommandResult { stdout: "{limits}{times}\n" }
    }
  })
}

test "check refuses a time that isn't a whole number of seconds, up to a week" {
  with_chain(() => {
    for field in ["trial_seconds", "answer_seconds"] {
      for value in ["-1", "1.5", `"60"`, "604801", "null", "true"] {
        refused = check_wave_with("\"{field}\": {value}")
        expect refused.exit_code == 1 and refused.stderr.contains(field)
      }
    }

    expect check_wave_with(`"answer_seconds": 0`).exit_code == 1
  })
}

test "watch refuses to poll with no pause, or to keep no versions" {
  with_chain(() => {
    expect run_command("watch office branches {each("--poll 0s", "--keep 0")}").exit_code == 2
  })
}

test "a list goes out wave by wave, and a branch that was offline catches up" {
  with_chain(offline: "b", () => {
    _ = start_watcher()
    save_list("A")
    expect_picture("A - A - - -")
    accept("a")
    expect_picture("A - A - - -")
    accept("c")
    expect_picture("A - A A A -")
    accept("d")
    expect_picture("A - A A A A")
    bring_online("b")
    expect_picture("A A A A A A")
  })
}

test "late receipts don't count for a newer list, even one with the same prices" {
  with_chain(() => {
    _ = start_watcher()
    for prices in ["A", "B", "A"] {
      save_list(prices)
      expect_picture("{prices} {prices} {prices} - - -")
    }

    for name in ["a", "b", "c"] {
      write_file("branches/{name}/receipts/{label(1, "A")}.accepted", "")
      write_file("branches/{name}/receipts/{label(2, "B")}.accepted", "")
      write_file("branches/{name}/receipts/{label(3, "A")}.accepted.tmp", "")
    }

    expect_picture("A A A - - -")
    accept("a b")
    expect_picture("A A A A A -")
  })
}

test "rejections restore each branch's last good list, and a restart changes nothing" {
  with_chain(() => {
    first = start_watcher()
    release_everywhere("A")
    save_list("B")
    expect_picture("B B B A A A")
    accept("a")
    save_list("C")
    expect_picture("C C C A A A")
    reject("b")
    expect_picture("C A C A A A")
    reject("c")
    expect_picture("B A A A A A")

    restart(first)
    expect_picture("B A A A A A")
  })
}

test "a first list that's rolled back is taken away" {
  with_chain(() => {
    _ = start_watcher()
    save_list("A")
    expect_picture("A A A - - -")
    reject("a b", "x".repeat(100_000))
    expect_picture("- - - - - -")
  })
}

test "a branch's pointer or list is put back if it's lost" {
  with_chain(() => {
    _ = start_watcher()
    release_everywhere("A")
    write_file("branches/a/current", "nonsense")
    remove_file("branches/b/current")
    remove_file("branches/c/lists/{label(1, "A")}.csv")
    expect_picture("A A A A A A")
  })
}

test "a list waits for a broken plan to be mended" {
  with_chain(() => {
    save_plan("\{")
    _ = start_watcher()
    save_list("A")
    expect_picture("- - - - - -")
    expect status().contains("PROBLEM: \"waves.json\"")
    save_plan(`{"waves": [{"branches": ["f"], "required": 1}]}`)
    expect_picture("- - - - - A")
  })
}

test "the watcher won't start beside another, in the wrong folder or on a damaged ledger" {
  with_chain(() => {
    first = start_watcher()
    wait(1s)
    expect run_command("watch office branches") == CommandResult {
      exit_code: 1,
      stderr: "price-waves: another watcher is using this office\n",
    }

    expect run_command("watch branches office").stderr.contains("waves.json")

    first.signal(:kill)
    write_file("office/state/ledger.json", "\{")
    refused = run_command("watch office branches")
    expect refused.exit_code == 1 and refused.stderr.contains("ledger.json")
    expect read_file("office/state/ledger.json") == "\{"
  })
}

test "a list that keeps growing isn't released until it stops" {
  with_chain(() => {
    _ = start_watcher()
    for size in 1..=6 {
      save_list("A".repeat(size))
      wait(1500ms)
      expect held_label("a") is none
    }

    expect_picture("AAAAAA AAAAAA AAAAAA - - -")
    expect held_label("a") == label(1, "AAAAAA")
  })
}

test "a list isn't released while its writer has it open, however long that pauses" {
  with_chain(() => {
    _ = start_watcher()
    file = io.open_to_write("office/prices.csv")
    file.add("A")
    wait(20s)
    expect held_label("a") is none
    file.add("B")
    _ = take file
    expect_picture("AB AB AB - - -")
  })
}

test "a list that prices.csv links to isn't released while its writer has it open" {
  with_chain(() => {
    _ = start_watcher()
    file = io.open_to_write("office/today.csv")
    file_details.make_symlink("today.csv", "office/prices.csv")
    file.add("A")
    wait(20s)
    expect held_label("a") is none
    file.add("B")
    _ = take file
    expect_picture("AB AB AB - - -")
  })
}

test "a list that's held back for its writer is reported until it's released" {
  with_chain(() => {
    _ = start_watcher()
    file = io.open_to_write("office/prices.csv")
    file.add("A")
    wait(1s)
    expect not status().contains("PROBLEM")
    wait(5s)
    expect status().contains("PROBLEM: prices.csv seems to be open for writing")
    _ = take file
    expect_picture("A A A - - -")
    expect not status().contains("PROBLEM")
  })
}

test "an empty list isn't released, and nor is the same list twice in a row" {
  with_chain(() => {
    _ = start_watcher()
    save_list("A")
    expect_picture("A A A - - -")
    save_list(each("", "A"))
    wait(10s)
    expect held_label("a") == label(1, "A")
  })
}

test "lists and receipts wake the watcher, so it needn't wait for its next poll" {
  with_chain(() => {
    _ = start_watcher("--poll 1h")
    wait(1s)
    save_list("A")
    expect_picture("A A A - - -")
    accept("a b")
    expect_picture("A A A A A -")
  })
}

test "a branch that a new plan adds is served at once, and not at the next poll" {
  with_chain(() => {
    // Otherwise the watcher's own save of the ledger would wake it.
    main_host().edit_disk(disk => { disk.max_watches = 1 })
    _ = start_watcher("--poll 1h")
    wait(1s)
    save_list("A")
    expect_picture("A A A - - -")
  })
}

test "polling carries on when the system has no watches left" {
  with_chain(() => {
    main_host().edit_disk(disk => { disk.max_watches = 0 })
    process = start_watcher()
    release_everywhere("A")
    expect process.stderr().count("only polled") == 8
  })
}

// Adding a watch has no time limit, so a mount that hung just then would stop the watcher.
test "a branch that's a mount of its own is polled, and no watch is tried on it" {
  with_chain(() => {
    main_host().edit_disk(disk => {
      disk.mount(each("branches/a", "branches/a/receipts"))
      disk.max_watches = 0
    })

    process = start_watcher()
    release_everywhere("A")
    expect process.stderr().contains("branches/b") and not process.stderr().contains("branches/a")
  })
}

test "the status file shows who has which version, and the log says each thing once" {
  with_chain(offline: "e", () => {
    process = start_watcher()
    save_list("A")
    expect_picture("A A A - - -")
    accept("a b c")
    expect_picture("A A A A - -")
    accept("d")
    expect_picture("A A A A - A")
    accept("f")
    save_list("B")
    expect_picture("B B B A - A")
    accept("a")
    reject("c", "no price for \u{1b}[2Jaspirin\r\nsecond line")
    expect_picture("B B A A - A")
    (_, some(branches)) = status().cut_text("\n\nBRANCH") else panic("there's no table of branches")
    expect status().contains("  1 of 3  1         1         halted by rejections\n1  ")
    expect status().contains("  3 of 3  5         0         complete\n\n")
    expect "BRANCH{branches}" == """
      BRANCH  HAS  ACCEPTED IT  LAST GOOD  NOTES
      a       2    yes          2
      b       2    not yet      1
      c       1    yes          1          rejected 2: no price for \u{fffd}[2Jaspirin
      d       1    yes          1
      e       ?    -            -          offline: branches/e/receipts: no such file or folder; due version 1
      f       1    yes          1

      """
    expect process.stderr().count("version 2: halted by rejections") == 1
    expect process.stderr().count("e: offline") == 1
  })
}

test "a rejection with no reason is shown without a colon" {
  with_overtaken_list(_ => {
    reject("a", reason: "")
    expect_five_hold("2 3 2 2 1")
    expect notes("a") == "rejected 3"
  })
}

test "a wide wave goes out in batches, and an early rejection stops the rest" {
  with_chain(() => {
    shops = List.filled_by(70, index => "shop{index}")
    for shop in shops { bring_online(shop) }
    plan = `{"waves": [{"branches": SHOPS, "required": 70}]}`.replace("SHOPS", json.encode(shops))
    save_plan(plan)
    _ = start_watcher("--poll 1h")
    save_list("A")
    wait(5s)
    expect shops.all(shop => held_label(shop) == label(1, "A"))

    save_list("B")
    while held_label("shop0") != label(2, "B") { wait(20ms) }
    reject("shop0")
    wait(5s)
    expect shops.count(shop => held_label(shop) == label(2, "B")) == 63
  })
}

test "the archive keeps only the lists that a branch could still be given" {
  with_chain(() => {
    _ = start_watcher("--poll 1s --keep 1")
    for prices in ["A", "B", "C"] { release_everywhere(prices) }
    wait(3s)
    expect io.list_names("office/state/lists").size == 2
    order("rollback", 3)
    expect_picture("B B B B B B")
  })
}

test "a branch isn't left on a list that it rejects after that's been retired" {
  with_chain(() => {
    _ = start_watcher("--poll 1s --keep 1")
    for prices in ["A", "B"] { release_everywhere(prices) }
    order("rollback", 2)
    expect_picture("A A A A A A")
    reject("c")
    expect_picture("A A - A A A")
  })
}

test "the status file still shows a retired list as accepted" {
  with_chain(() => {
    _ = start_watcher("--poll 1s --keep 1")
    for prices in ["A", "B"] { release_everywhere(prices) }
    order("rollback", 2)
    expect_picture("A A A A A A")
    expect status().contains("\na       1    yes          1\n")
  })
}

test "a branch's old lists and receipts are removed, and its own files aren't" {
  with_chain(() => {
    _ = start_watcher("--poll 1s --keep 1")
    write_file("branches/a/lists/own.csv", "")
    for prices in ["A", "B", "C", "D"] { release_everywhere(prices) }
    expect io.list_names("branches/a/lists")
      == ["{label(3, "C")}.csv", "{label(4, "D")}.csv", "own.csv"]
    expect io.list_names("branches/a/receipts")
      == [".keep", "{label(3, "C")}.accepted", "{label(4, "D")}.accepted"]
  })
}

test "a branch keeps its current, previous and last good lists" {
  with_chain(() => {
    _ = start_watcher()
    release_everywhere("A")
    for prices in ["B", "C", "D"] {
      save_list(prices)
      expect_picture("{prices} {prices} {prices} A A A")
    }

    expect io.list_names("branches/a/lists")
      == ["{label(1, "A")}.csv", "{label(3, "C")}.csv", "{label(4, "D")}.csv"]
  })
}

test "a rollback uses the branch's own copy of a list only if that's intact" {
  with_chain(() => {
    _ = start_watcher()
    release_everywhere("AA")
    save_list("BB")
    expect_picture("BB BB BB AA AA AA")
    write_file("branches/a/lists/{label(1, "AA")}.csv", each("AX", "A", "AAA"))
    intact = io.stat("branches/b/lists/{label(1, "AA")}.csv")
    reject("a b")
    expect_picture("AA AA AA AA AA AA")
    expect io.stat("branches/b/lists/{label(1, "AA")}.csv") == intact
  })
}

test "only a list that was stopped before its last wave is shown as overtaken" {
  with_chain(offline: "f", () => {
    _ = start_watcher()
    save_list("A")
    expect_picture("A A A - - -")
    accept("a b")
    expect_picture("A A A A A -")
    accept("d")
    save_list("B")
    expect_picture("B B B A A -")
    save_list("C")
    expect_picture("C C C A A -")
    expect status().contains("overtaken by a newer list\n1  ")
    expect status().contains("wave 3 needs 1 more to accept\n\n")
  })
}
