import file_details
import system { FakeDisk }
import tasks

with Fs, Disk, FileInfo, FileControl = FakeDisk.new()

fn Intake.look_after_settling(edit self) -> Arrival {
  _ = @look()
  _ = tasks.sleep(@settle)
  @look()
}

test "where Linux can't say who has the file open, a list waits for its close" {
  // Linux doesn't answer for another user's file.
  io.save("prices.csv", "A")
  Fs.user = 1000
  var intake = Intake(Office { folder: "." }, 2s)
  intake.notice(:written)
  intake.notice(:metadata_changed)
  expect intake.look_after_settling() is :left_open
  intake.notice(:closed_after_write)
  expect intake.look_after_settling() == :saved(copy "A".bytes)
}

test "a list is read again after a change that keeps its size and time" {
  io.save("prices.csv", "A")
  var intake = Intake(Office { folder: "." }, 2s)
  expect intake.look_after_settling() is :saved(_)
  intake.mark_handled()
  expect intake.look_after_settling() is :nothing
  intake.notice(:closed_after_write)
  expect intake.look_after_settling() is :saved(_)
}

// inotify reports nothing that's written through a link, or from another machine.
test "a list that's written over the last one is found by polling, whatever time it's given" {
  io.save("prices.csv", "A")
  var intake = Intake(Office { folder: "." }, 2s)
  expect intake.look_after_settling() is :saved(_)
  intake.mark_handled()
  before = io.stat("prices.csv")?.modified else panic("the file was just saved")
  time = each(before, system.FileTime.of(Moment.from_seconds(each(0, 4_000_000_000))))
  Fs.time += 1_000_000_000
  io.open_to_write("prices.csv").write_at(0, "B")
  file_details.set_times("prices.csv", time, time)
  expect intake.look_after_settling() == :saved(copy "B".bytes)
}

test "a save that begins just as the last one is being read isn't taken half written" {
  io.save("prices.csv", "A")
  var intake = Intake(Office { folder: "." }, 2s)
  _ = intake.look()
  _ = tasks.sleep(2s)
  simulate(only: [], () => {
    (arrival, _) = tasks.all(
      () => intake.look(),
      () => {
        file = io.open_to_write("prices.csv", durable: false)
        file.write_at(0, "half")
        _ = tasks.sleep(1s)
        file.write_at(4, " and half")
      },
    )

    expect arrival is :unfinished(_) or arrival == :saved(copy "A".bytes)
  })
}
