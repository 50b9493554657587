// The words of the status file and the log.
import unicode
import ./contact { Contact }
import ./ledger { Ledger }
import ./plan { Wave }
import ./rollout { Cause, Rollout }
import ./version { Version }

pub data Status {
  ledger: read Ledger,
  contacts: read Map<Text, Contact>,
  // What went wrong at the head office in this round.
  problems: [Text],
  // The time by which this round judged the trials.
  surveyed_at: Moment,
}

pub fn Status.page(self, now: Moment) -> Text {
  var page = "Checked at {now}\n"
  for problem in @problems { page.add("PROBLEM: {problem}\n") }
  if @ledger.rollouts.is_empty() { return page + "\nNo list has been released yet.\n" }
  "{page}\n{@version_table()}\n{@branch_table()}"
}

// A line for each problem, version and branch. The log gets those that weren't there last round.
pub fn Status.headlines(self) -> Set<Text> {
  var lines = Set.of(@problems)
  for each in @ledger.rollouts { lines.add("version {each.version.number}: {@stage(each)}") }
  for name, contact in @contacts {
    if trouble_note(contact) is some(note) {
      lines.add("{name}: {note}")
    } else if contact.has_been_seen {
      lines.add(
        "{name}: has {if contact.held is some(held) { "version {held.number}" } else { "no list" }}"
      )
    }
  }

  lines
}

fn Status.version_table(self) -> Text {
  var rows: List<List<Text>> = [["VERSION", "SAVED", "WAVE", "ACCEPTED", "REJECTED", "STATE"]]
  for each in reverse @ledger.rollouts {
    rows.push([
      "{each.version.number}",
      "{each.saved_at}",
      "{each.open_waves} of {each.waves.size}",
      "{each.waves.sum(wave => each.acceptances(wave))}",
      "{each.rejected.size}",
      @stage(each),
    ])
  }

  unicode.format_table(rows, [])
}

fn Status.stage(self, each: Rollout) -> Text {
  wave = each.newest_wave()
  stage: Text = match each.state {
    :rolled_back(cause) => "rolled back {why(cause)}"
    :halted(cause) => "halted {why(cause)}"
    :active if each.is_fully_open() and each.passes(wave) >= wave.required => "complete"
    :active if not each.is_fully_open() and each.version != @ledger.latest() =>
      "overtaken by a newer list"
    :active => "wave {each.open_waves} {@what_it_waits_for(each, wave)}"
  }

  if each.is_hurried { "{stage} (hurried)" } else { stage }
}

fn Status.what_it_waits_for(self, each: Rollout, wave: Wave) -> Text {
  match each.trial_ends_at(wave) {
    none => "needs {wave.required - each.acceptances(wave)} more to accept"
    some(end) if @surveyed_at < end => "on trial until {end}"
    some(_) => "needs {wave.required - each.passes(wave)} more to pass the trial"
  }
}

fn why(cause: Cause) -> Text {
  match cause {
    :operator => "by the operator"
    :rejections => "by rejections"
    :reissue(number) => "with version {number}"
  }
}

fn Status.branch_table(self) -> Text {
  var rows: List<List<Text>> = [["BRANCH", "HAS", "ACCEPTED IT", "LAST GOOD", "NOTES"]]
  for name, contact in @contacts {
    held = contact.held
    rows.push([
      name,
      if contact.has_been_seen { number_or_dash(held?.number) } else { "?" },
      if held is some(list) { @has_accepted(name, list) } else { "-" },
      number_or_dash(@ledger.last_good(name)?.number),
      @notes(name, contact).join("; "),
    ])
  }

  unicode.format_table(rows, [])
}

// Of the retired lists, the ledger only remembers those that the branch could go back to.
fn Status.has_accepted(self, name: Str, held: Version) -> Text {
  if held.number <= @ledger.retired {
    return if @ledger.past.has_accepted(name, held) { "yes" } else { "?" }
  }

  is_accepted = @ledger.rollouts.any(each => each.version == held and each.accepted.has(name))
  if is_accepted { "yes" } else { "not yet" }
}

fn Status.notes(self, name: Str, contact: Contact) -> List<Text> {
  var notes = List<Text>()
  if trouble_note(contact) is some(note) { notes.push(note) }
  match @ledger.due(name, contact.held) {
    :list(due) => if contact.held != due { notes.push("due version {due.number}") }
    :no_list => notes.push("has no good list to go back to")
    :as_it_is => {}
  }

  // A rejection stops being news once the branch has a newer list.
  if @ledger.rollouts.last_where(each => each.rejected.has(name)) is some(rejected) {
    number = rejected.version.number
    if number >= (contact.held?.number else 0) {
      reason = rejected.rejected[name]
      notes.push(
        if reason.is_empty() { "rejected {number}" } else { "rejected {number}: {reason}" }
      )
    }
  }

  notes
}

fn trouble_note(contact: Contact) -> Text? {
  match try contact.trouble {
    :offline(reason) => "offline: {reason}"
    :not_updated(reason) => "can't be updated: {reason}"
    :same_folder(other) => "left out: it has the same folder as {other}"
  }
}

fn number_or_dash(number: Int?) -> Text {
  if number is some(known) { "{known}" } else { "-" }
}
