// What this run of the watcher has learned from a branch's folder. None of it is saved, and no
// rollout depends on it.
import ./version { Version }

pub type Trouble = offline(reason: Text) | not_updated(reason: Text)

pub type Contact {
  pub readonly has_been_seen: Bool = false,
  // The version that the folder pointed to when it was last seen.
  pub readonly held: Version? = none,
  pub readonly trouble: Trouble? = none,
}

pub fn Contact.new() -> Contact { Contact {} }

pub fn Contact.mark_seen(edit self, held: Version?) {
  (@has_been_seen, @held) = (true, held)
  if @trouble is some(:offline(_)) { @trouble = none }
}

pub fn Contact.mark_up_to_date(edit self, held: Version?) { (@held, @trouble) = (held, none) }

pub fn Contact.mark_failed(edit self, trouble: Trouble) { @trouble = trouble }
