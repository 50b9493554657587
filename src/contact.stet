// What this run of the watcher has learned from a branch's folder. None of it is saved, so a
// restart begins each wait for an answer again.
import ./version { Version }

// A folder that answers, but too slowly, holds up each round that visits it. So the pauses grow.
const first_pause = 30s
const longest_pause = 5m

pub type Trouble = offline(reason: Text) | not_updated(reason: Text) | same_folder(other: Text)

pub type Contact {
  pub readonly has_been_seen: Bool = false,
  // The version that the folder pointed to when it was last seen.
  pub readonly held: Version? = none,
  // Since when it's been online with that list, as far as the watcher knows, without a break.
  pub readonly held_since: MonotonicTime? = none,
  pub readonly trouble: Trouble? = none,
  // When a delivery was last tried, unless the branch has had what it's due since.
  pub readonly tried_at: MonotonicTime? = none,
  left_alone_until: MonotonicTime? = none,
  copying_paused_until: MonotonicTime? = none,
  next_pause: Duration = first_pause,
}
  // No time is counted for a branch that's offline, is left out or has no list.
  claim @held_since is none or (@held is not none and @trouble is none | some(:not_updated(_)))

pub fn Contact.new() -> Contact { Contact {} }

pub fn Contact.may_be_visited(self, now: MonotonicTime) -> Bool {
  now >= (@left_alone_until else now)
}

pub fn Contact.is_copying_paused(self, now: MonotonicTime) -> Bool {
  now < (@copying_paused_until else now)
}

// `now` mustn't be earlier than when the folder was seen like this.
pub fn Contact.mark_seen(edit self, held: Version?, has_list: Bool, now: MonotonicTime) {
  claim @held == held and (@held_since is not none) == (held is not none and has_list)
  claim if @held_since is some(since) {
    if old @held == held and old @held_since is some(before) {
      since == before
    } else {
      since == now
    }
  }

  if held != @held { @held_since = none }
  @held_since = if held is not none and has_list { @held_since else now } else { none }
  (@has_been_seen, @held) = (true, held)
  if @trouble is some(:offline(_) | :same_folder(_)) { @trouble = none }
}

pub fn Contact.mark_tried(edit self, now: MonotonicTime) { @tried_at = now }

pub fn Contact.mark_up_to_date(edit self) {
  (@trouble, @tried_at, @next_pause) = (none, none, first_pause)
  (@left_alone_until, @copying_paused_until) = (none, none)
}

// A look didn't find out what the branch holds.
pub fn Contact.mark_failed(edit self, trouble: Trouble) {
  claim @held_since is none

  (@trouble, @held_since) = (trouble, none)
}

// This round's look found the branch online, so any wait on the list that it had goes on.
pub fn Contact.mark_undelivered(edit self, reason: Str) { @trouble = :not_updated(reason) }

pub fn Contact.mark_hung(edit self, now: MonotonicTime) { @left_alone_until = @time_out(now) }

// It may be only the copy of a newer list that hangs. So the folder is still looked at once it
// answers, or that copy would keep the branch on a bad list for the whole pause.
pub fn Contact.mark_copy_hung(edit self, now: MonotonicTime) {
  @copying_paused_until = @time_out(now)
}

// Returns when the pause ends.
fn Contact.time_out(edit self, now: MonotonicTime) -> MonotonicTime {
  @mark_failed(:offline("its folder didn't answer in time"))
  pause = @next_pause
  @next_pause = min(pause * 2, longest_pause)
  now + pause
}
