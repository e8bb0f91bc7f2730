// The papers that the player has collected over all of their weeks.
import json { Json }
import ./paper { Finding }

pub data Shelf {
  findings: List<Finding> = [],
  // The best week, where earlier versions keep it. It's still raised, so that it's right if one of
  // them reads this shelf after a rollback. The page's own number is in best_week.stet.
  legacy_best: Int = 0,
}

pub Shelf is Json { legacy_best as "most_nibbles" }

// Adding the same week again changes nothing, so an ending can be reloaded.
pub fn Shelf.add(edit self, finding: Finding, nibbles: Int) {
  claim @findings.has(finding)
  claim every earlier in old @findings { @findings.has(earlier) }

  // No paper is collected twice, or without being written.
  claim @findings.size == old @findings.size + (if old @findings.has(finding) { 0 } else { 1 })

  claim @legacy_best >= nibbles and @legacy_best >= old @legacy_best
  claim @legacy_best == nibbles or @legacy_best == old @legacy_best

  if not @findings.has(finding) { @findings.push(finding) }
  @legacy_best = max(@legacy_best, nibbles)
}

pub fn Shelf.merged(self, other: Shelf) -> Shelf {
  claim every finding: Finding {
    result.findings.has(finding) == (@findings.has(finding) or other.findings.has(finding))
  }

  claim result.legacy_best == max(@legacy_best, other.legacy_best)

  Shelf {
    findings: @findings + other.findings.filter(finding => not @findings.has(finding)),
    legacy_best: max(@legacy_best, other.legacy_best),
  }
}
