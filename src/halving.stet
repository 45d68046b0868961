// The halving strategy, which is also known as divide and query. It never misjudges a result, and
// like the student, it learns whether a call is right only by opening it.
import ./suspects { Findings }
import ./tree { Call, Tree, root }
import ./verdict

// How far apart the two sides are, if `count` of the suspects are on one of them.
pub fn imbalance(total: Int, count: Int) -> Int { (total - 2 * count).abs() }

// Returns the call that splits the suspects most evenly, or none if only the wrong call is left.
// Of two that are as good, it's the earlier.
pub fn best_split(parents: [Size?], findings: Findings) -> Size? {
  claim if result is none {
    every at in findings.wrong + 1..parents.size {
      not suspects.is_next_in_line(parents, findings, at)
    }
  }

  claim if result is some(at) {
    findings.wrong < at < parents.size and not findings.right.has(at)
  }

  counts = suspects.suspect_counts(parents, findings)
  total = counts[findings.wrong]
  var best: Size? = none
  for at in findings.wrong + 1..counts.size {
    if counts[at] == 0 { continue }
    if best is some(other) and imbalance(total, counts[other]) <= imbalance(total, counts[at]) {
      continue
    }

    best = at
  }

  best
}

pub data Opening { at: Size, suspects_left: Int }

pub data Solution { openings: List<Opening>, accused: Size }

spec fn has_opened(openings: [Opening], at: Int) -> Bool {
  any opening in openings { opening.at == at }
}

pub fn solve(calls: Tree) -> Solution {
  require calls[root].is_wrong()
  claim verdict.is_guilty(calls, result.accused)
  claim terminates

  // It gets nothing for free: it has opened the call that it accuses, and each call which that one
  // made.
  claim result.accused == root or has_opened(result.openings, result.accused)
  claim every at, call in calls {
    if call.parent == result.accused { has_opened(result.openings, at) }
  }

  // Nor is its count padded, by opening the checkout or any call twice.
  claim every opening in result.openings { root < opening.at < calls.size }
  claim result.openings.all_distinct(opening => opening.at)

  parents = calls.map(call => call.parent)
  var findings = Findings {}, openings = List<Opening>()
  while best_split(parents, findings) is some(at) {
    // The findings are always true.
    invariant findings.wrong < calls.size and calls[findings.wrong].is_wrong()

    // So once the wrong call's own calls are all cleared, it's guilty.
    invariant every cleared in findings.right {
      cleared < calls.size and not calls[cleared].is_wrong()
    }

    invariant every cleared in findings.right { has_opened(openings, cleared) }

    // No call that it has opened can be chosen again, so it runs out of calls.
    invariant every opening in openings {
      opening.at <= findings.wrong or findings.right.has(opening.at)
    }

    decreases calls.size - openings.size

    findings.add(at, calls[at].is_wrong())
    openings.push(Opening {
      at,
      suspects_left: suspects.suspect_counts(parents, findings)[findings.wrong],
    })

    proof pigeonhole_in_range(openings, opening => opening.at, 0, calls.size)
  }

  Solution { openings, accused: findings.wrong }
}
