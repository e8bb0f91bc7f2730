// What the player has achieved over all of their weeks.
import json { Json }
import ./paper { Finding }

pub data Shelf { findings: List<Finding> = [], most_nibbles: Int = 0 }
pub Shelf is Json

// Adding the same week again changes nothing, so an ending can be reloaded.
pub fn Shelf.add(edit self, finding: Finding, nibbles: Int) {
  claim @findings.has(finding)
  claim every earlier in old @findings { @findings.has(earlier) }

  // No paper is collected twice, or without being written.
  claim @findings.size == old @findings.size + (if old @findings.has(finding) { 0 } else { 1 })

  claim @most_nibbles >= nibbles and @most_nibbles >= old @most_nibbles
  claim @most_nibbles == nibbles or @most_nibbles == old @most_nibbles

  if not @findings.has(finding) { @findings.push(finding) }
  @most_nibbles = max(@most_nibbles, nibbles)
}

pub fn Shelf.merged(self, other: Shelf) -> Shelf {
  claim every finding: Finding {
    result.findings.has(finding) == (@findings.has(finding) or other.findings.has(finding))
  }

  claim result.most_nibbles == max(@most_nibbles, other.most_nibbles)

  Shelf {
    findings: @findings + other.findings.filter(finding => not @findings.has(finding)),
    most_nibbles: max(@most_nibbles, other.most_nibbles),
  }
}
