// Reads the status file's two tables by column, for the tests that run the real main.
import ./chain { status }

pub data VersionRow { wave: Text, accepted: Text, rejected: Text, state: Text }

pub data BranchRow { has: Text, accepted_it: Text, last_good: Text, notes: Text = "" }

pub fn version_row(number: Int) -> VersionRow? {
  [_, _, wave, accepted, rejected, stage] = cells_of("{number}") else return none
  VersionRow { wave, accepted, rejected, state: stage }
}

pub fn branch_row(name: Str) -> BranchRow? {
  match cells_of(name) {
    [_, has, accepted_it, last_good] => BranchRow { has, accepted_it, last_good }
    [_, has, accepted_it, last_good, text] => BranchRow { has, accepted_it, last_good, notes: text }
    else => none
  }
}

pub fn state(number: Int) -> Text { version_row(number)?.state else "" }

pub fn rejections(number: Int) -> Text { version_row(number)?.rejected else "" }

pub fn notes(name: Str) -> Text { branch_row(name)?.notes else "" }

// Columns are at least two spaces apart. There are no cells if no row starts with this one.
fn cells_of(first: Str) -> List<Text> {
  line = status().lines().first_where(line => line.starts_with("{first}  ")) else return []
  line.split_text("  ").filter(cell => not cell.is_blank()).map(cell => copy cell.trim())
}
