// Waits in the background for each hung folder to answer. Rounds leave the folder alone until then,
// since every visit would hold one up and strand another thread in the kernel.
import cores
import tasks
import ./branch { Branch }

const probe_queued = tasks.Notify.new()

pub shared port Probes = ProbeList { start, is_waiting_for, take_next, finish }

pub type ProbeList { queued: Deque<Text> = Deque(), unanswered: Set<Text> = Set() }

pub fn ProbeList.new() -> ProbeList { ProbeList {} }

pub fn ProbeList.start(edit self, name: Str) {
  if @unanswered.add(name) { @queued.push_back(name) }
  probe_queued.wake_all()
}

pub fn ProbeList.is_waiting_for(self, name: Str) -> Bool { @unanswered.has(name) }

fn ProbeList.take_next(edit self) -> Text? { @queued.pop_front() }

fn ProbeList.finish(edit self, name: Str) { @unanswered.swap_remove(name) }

// Runs the probes until the task is canceled.
pub fn run(branches: Path) {
  tasks.workers(
    () => probe_queued.wait_for_item(() => Probes.take_next()),
    name => {
      target = Branch(branches, name)

      // A failure is an answer too. The next round finds it again, and reports it.
      cores.without_blocking(() => { _ = target.look() }) catch _ {}
      Probes.finish(name)
    },
  )
}
