// Decides where reading restarts, from what the user has asked for.
import cores
import ./format { Format }
import ./input { Input }
import ./packing { Packing }
import ./parts { Parts, are_restarts }
import ./plan { PackingPlan, Plan }
import ./resync
import ./stop { Stop, bad_input }

pub data Restarts { given: List<Size>, should_search: Bool }

// Reads the list that follows --restart.
pub fn parse(list: Str, file_size: Size) -> List<Size> {
  var given = List<Size>()
  for digits in list.split(',') {
    number = digits.parse_digits(10) else fail bad_list(file_size)
    given.push(Size.of(number) else fail bad_list(file_size))
  }

  if not are_restarts(given, file_size) { fail bad_list(file_size) }
  given
}

fn bad_list(file_size: Size) -> Stop {
  if file_size < 2 {
    return bad_input("--restart can't cut a file of under two bytes")
  }

  bad_input(
    "--restart needs decimal bytes from 1 to {file_size - 1}, strictly rising, with commas between"
  )
}

pub fn Restarts.plan_under(self, input: Input, format: Format, packing: Packing) -> PackingPlan {
  if not @should_search {
    return PackingPlan { parts: Parts(input, format, packing, @given) }
  }

  found = resync.search(input, format, packing, @given)
  PackingPlan {
    parts: Parts(input, format, packing, found.restarts),
    has_found_restart: found.restarts.size > @given.size,
    unclear: found.unclear,
  }
}

pub fn Restarts.plan(self, input: Input, format: Format) -> Plan {
  if not @should_search {
    return Plan { all: Packing.all.map(packing => @plan_under(input, format, packing)) }
  }

  Plan { all: cores.map(Packing.all, packing => @plan_under(input, format, packing)) }
}
