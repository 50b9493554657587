// The head office's folder.
import error
import io
import system
import ./plan { Plan }

pub const plan_name = "waves.json"

pub data Office { folder: Path }

pub fn Office.read_plan(self) -> Plan {
  source = io.read("{@folder}/{plan_name}")
  plan.parse(source) catch e {
    fail error.other("{plan_name}: {system.unquoted_line("{e}")}")
  }
}
