import ./format { Format }
import ./input { Input }
import ./restarts { Restarts }

// The plan for a file that has just these restarts, with no search.
pub fn plan_of(input: Input, format: Format, restarts: [Size] = []) -> Plan {
  Restarts { given: copy restarts, should_search: false }.plan(input, format)
}
