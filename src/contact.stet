// What this run of the watcher has learned from a branch's folder. None of it is saved, and no
// rollout depends on it.
import ./version { Version }

// A folder that answers, but too slowly, holds up each round that visits it. So the pauses grow.
const first_pause = 30s
const longest_pause = 5m

pub type Trouble = offline(reason: Text) | not_updated(reason: Text) | same_folder(other: Text)

pub type Contact {
  pub readonly has_been_seen: Bool = false,
  // The version that the folder pointed to when it was last seen.
  pub readonly held: Version? = none,
  pub readonly trouble: Trouble? = none,
  left_alone_until: MonotonicTime? = none,
  next_pause: Duration = first_pause,
}

pub fn Contact.new() -> Contact { Contact {} }

pub fn Contact.may_be_visited(self, now: MonotonicTime) -> Bool {
  now >= (@left_alone_until else now)
}

pub fn Contact.mark_seen(edit self, held: Version?) {
  (@has_been_seen, @held) = (true, held)
  if @trouble is some(:offline(_) | :same_folder(_)) { @trouble = none }
}

pub fn Contact.mark_up_to_date(edit self, held: Version?) {
  self = Contact { has_been_seen: true, held }
}

pub fn Contact.mark_failed(edit self, trouble: Trouble) { @trouble = trouble }

pub fn Contact.mark_hung(edit self, now: MonotonicTime) {
  @trouble = :offline("its folder didn't answer in time")
  @left_alone_until = now + @next_pause
  @next_pause = min(@next_pause * 2, longest_pause)
}
