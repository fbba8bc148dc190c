// Runs the program's own steps on a sample, for the tests of what comes after them.
import ./hierarchy { Hierarchy, Link }
import ./near_misses { NearMiss, Percent }
import ./samples
import ./segments { Table }

pub fn discover_in(columns: [Text]) -> Hierarchy {
  hierarchy.discover(samples.table_of(columns).kinds)
}

// Each link's smaller and larger group.
pub fn pairs(links: [Link]) -> List<(Int, Int)> { links.map(link => (link.smaller, link.larger)) }

// All that the outputs are made from.
pub data Findings { input: Table, found: Hierarchy, misses: List<NearMiss> }

pub fn findings_of(take input: Table, tolerance: Percent = 5) -> Findings {
  found = hierarchy.discover(input.kinds)
  misses = near_misses.find(input.kinds, found, tolerance)
  Findings { input, found, misses }
}

pub fn findings_in(columns: [Text], tolerance: Percent = 5) -> Findings {
  findings_of(samples.table_of(columns), tolerance)
}
