// How a file would be read under each packing, once its restarts are known.
import ./packing { Packing }
import ./parts { Parts }
import ./resync { Unclear }

// One packing's parts, and what any search for its restarts found.
pub data PackingPlan {
  parts: Parts,
  has_found_restart: Bool = false,  // The search added to the restarts that were given.
  unclear: List<Unclear> = [],      // the places where it found no clear restart
}

pub data Plan { all: List<PackingPlan> }
  where all.size == Packing.all.size
    and every at, one in all { one.parts.packing == Packing.all[at] }

pub fn Plan.under(self, packing: Packing) -> read PackingPlan {
  claim result.parts.packing == packing

  @all[Int(packing)]
}
