// The halving strategy, which is also known as divide and query. It never misjudges a result, and
// like the student, it learns whether a call is right only by opening it.
import ./tree { Call, Tree, root }
import ./verdict

// What's known so far. There's a guilty call at or under `wrong`, and outside the `right` ones.
pub data Findings { wrong: Size = root, right: List<Size> = [] }

// Records what opening a suspect showed.
pub fn Findings.add(edit self, at: Size, is_wrong: Bool) {
  if is_wrong { @wrong = at } else { @right.push(at) }
}

// The wrong call, and each call that it made and that hasn't been cleared, is always a suspect.
spec fn is_next_in_line(parents: [Size?], findings: Findings, at: Int) -> Bool {
  at == findings.wrong
    or (at > findings.wrong
      and parents.get(at) is some(some(caller))
      and caller == findings.wrong
      and not findings.right.has(at))
}

// A suspect is the wrong call, or one that a suspect made and that hasn't been cleared.
spec fn counts_only_suspects(parents: [Size?], findings: Findings, counts: [Int]) -> Bool {
  every at, count in counts {
    if count > 0 and at != findings.wrong {
      parents.get(at) is some(some(caller))
        and caller < at
        and (counts.get(caller) else 0) > 0
        and not findings.right.has(at)
    }
  }
}

// Each call that a suspect made is a suspect too, unless it has been cleared.
spec fn counts_every_suspect(parents: [Size?], findings: Findings, counts: [Int]) -> Bool {
  every at, count in counts {
    if parents.get(at) is some(some(caller)) and caller < at and counts[caller] > 0 {
      count > 0 or findings.right.has(at)
    }
  }
}

// Returns, for each call, the number of suspects at or under it. That's 0 if it's set aside.
pub fn suspect_counts(parents: [Size?], findings: Findings) -> List<Int> {
  claim result.size == parents.size
  claim every at in 0..parents.size {
    if is_next_in_line(parents, findings, at) { result[at] > 0 }
  }

  claim counts_only_suspects(parents, findings, result)
  claim counts_every_suspect(parents, findings, result)

  var counts = List<Int>()
  for at, parent in parents {
    is_left = at == findings.wrong
      or (parent is some(caller) and counts[caller] > 0 and not findings.right.has(at))
    counts.push(if is_left { 1 } else { 0 })
  }

  for at in reverse 0..parents.size {
    invariant counts.size == parents.size and every count in counts { count >= 0 }

    if at != findings.wrong and parents[at] is some(caller) { counts[caller] += counts[at] }
  }

  counts
}

pub fn is_suspect(parents: [Size?], findings: Findings, at: Size) -> Bool {
  suspect_counts(parents, findings)[at] > 0
}

pub spec fn are_true(calls: [Call], findings: Findings) -> Bool {
  verdict.is_wrong(calls, findings.wrong)
    and every at in findings.right { not verdict.is_wrong(calls, at) }
}

// True findings leave a guilty suspect. The last wrong suspect is one, since any wrong call that it
// made would be a later one.
pub proof fn some_suspect_is_guilty(calls: Tree, findings: Findings, counts: [Int]) {
  require are_true(calls, findings), counts.size == calls.size, counts[findings.wrong] > 0
  require counts_every_suspect(calls.map(call => call.parent), findings, counts)
  claim any at in 0..calls.size { counts[at] > 0 and verdict.is_guilty(calls, at) }

  found = range_list(0, calls.size).map(at => counts[at] > 0 and verdict.is_wrong(calls, at))
  prove found[findings.wrong]
  last = found.find_last_where(is_found => is_found) else root
  prove counts[last] > 0 and verdict.is_guilty(calls, last)
}

// More findings leave no more suspects, if their wrong call was a suspect already.
pub proof fn suspects_never_rise(
  parents: [Size?],
  earlier: Findings,
  later: Findings,
  before: [Int],
  after: [Int],
  end: Int,
) {
  require before.size == parents.size, after.size == parents.size, 0 <= end <= parents.size
  require counts_every_suspect(parents, earlier, before)
  require counts_only_suspects(parents, later, after)
  require later.wrong < parents.size, before[later.wrong] > 0
  require every at in earlier.right { later.right.has(at) }
  claim every at in 0..end {
    if after[at] > 0 { before[at] > 0 }
  }

  claim after[..end].count(count => count > 0) <= before[..end].count(count => count > 0)

  if end > 0 {
    suspects_never_rise(parents, earlier, later, before, after, end - 1)
  }
}

// How far apart the two sides are, if `count` of the suspects are on one of them.
pub fn imbalance(total: Int, count: Int) -> Int { (total - 2 * count).abs() }

// Returns the call that splits the suspects most evenly, or none if only the wrong call is left.
// Of two that are as good, it's the earlier.
pub fn best_split(parents: [Size?], findings: Findings) -> Size? {
  claim if result is none {
    every at in findings.wrong + 1..parents.size { not is_next_in_line(parents, findings, at) }
  }

  claim if result is some(at) {
    findings.wrong < at < parents.size and not findings.right.has(at)
  }

  counts = suspect_counts(parents, findings)
  total = counts[findings.wrong]
  var best: Size? = none
  for at in findings.wrong + 1..counts.size {
    if counts[at] == 0 { continue }
    if best is some(other) and imbalance(total, counts[other]) <= imbalance(total, counts[at]) {
      continue
    }

    best = at
  }

  best
}

pub data Opening { at: Size, suspects_left: Int }

pub data Solution { openings: List<Opening>, accused: Size }

spec fn has_opened(openings: [Opening], at: Int) -> Bool {
  any opening in openings { opening.at == at }
}

pub fn solve(calls: Tree) -> Solution {
  require calls[root].is_wrong()
  claim verdict.is_guilty(calls, result.accused)
  claim terminates

  // It gets nothing for free: it has opened the call that it accuses, and each call which that one
  // made.
  claim result.accused == root or has_opened(result.openings, result.accused)
  claim every at, call in calls {
    if call.parent == result.accused { has_opened(result.openings, at) }
  }

  // Nor is its count padded, by opening the checkout or any call twice.
  claim every opening in result.openings { root < opening.at < calls.size }
  claim result.openings.all_distinct(opening => opening.at)

  parents = calls.map(call => call.parent)
  var findings = Findings {}, openings = List<Opening>()
  while best_split(parents, findings) is some(at) {
    // The findings are always true.
    invariant findings.wrong < calls.size and calls[findings.wrong].is_wrong()

    // So once the wrong call's own calls are all cleared, it's guilty.
    invariant every cleared in findings.right {
      cleared < calls.size and not calls[cleared].is_wrong()
    }

    invariant every cleared in findings.right { has_opened(openings, cleared) }

    // No call that it has opened can be chosen again, so it runs out of calls.
    invariant every opening in openings {
      opening.at <= findings.wrong or findings.right.has(opening.at)
    }

    decreases calls.size - openings.size

    findings.add(at, calls[at].is_wrong())
    openings.push(Opening { at, suspects_left: suspect_counts(parents, findings)[findings.wrong] })
    proof pigeonhole_in_range(openings, opening => opening.at, 0, calls.size)
  }

  Solution { openings, accused: findings.wrong }
}
