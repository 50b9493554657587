// The plan: which branches are in which wave, and what each wave's receipts decide.
import json { Json }

// A branch's name is also the name of its folder.
pub type BranchName = Text where is_folder_name(it), "has to be the name of one folder"

pub type Count = Int where it >= 1

const week_in_seconds = 604_800

pub type TrialSeconds = Int where 0 <= it <= week_in_seconds
pub type AnswerSeconds = Int where 1 <= it <= week_in_seconds

pub data Wave {
  branches: Set<BranchName>,
  // How many of these branches have to accept a list before the next wave opens.
  required: Count,
  // How many of them have to reject a list to halt its rollout, and to roll it back.
  halt_at: Count = 1,
  roll_back_at: Count = 2,
  // How long a branch has to keep a list that it accepted, before it counts toward the next wave.
  trial_seconds: TrialSeconds = 0,
  // How long a branch may hold a list without a receipt, before that counts as a rejection.
  answer_seconds: AnswerSeconds? = none,
} where required <= branches.size, "requires more acceptances than it has branches"

pub type Waves = List<Wave> where it.size >= 1, "needs at least one wave"

pub data Plan { waves: Waves } where are_disjoint(waves), "a branch is in more than one wave"

pub Wave is Json { null_is_none = false }
pub Plan is Json

fn is_folder_name(name: Str) -> Bool {
  name is not "" | "." | ".." and name.chars.all(c => c != '/' and not c.is_unsafe_to_print())
}

pub fn are_disjoint(waves: [Wave]) -> Bool {
  every later in 0..waves.size {
    every earlier in 0..later { not waves[earlier].branches.has_any(waves[later].branches) }
  }
}

// A misspelled field is refused, since it would silently leave a limit at its default.
pub fn parse(source: [u8]) -> Plan { json.decode_strict<Plan>(source) }

pub fn Plan.describe(self) -> Text {
  var text = ""
  for index, wave in @waves {
    text.add("wave {index + 1}: needs {wave.required} of {wave.branches.size} to accept, ")
    text.add("halts at {wave.halt_at.with_noun("rejection", "rejections")}, ")
    text.add("rolls back at {wave.roll_back_at}")
    if wave.trial_seconds > 0 { text.add(", has a trial of {wave.trial_seconds} s") }
    if wave.answer_seconds is some(seconds) { text.add(", needs an answer in {seconds} s") }
    text.add("\n")
  }

  text
}
