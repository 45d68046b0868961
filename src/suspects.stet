// The suspects are the calls that are left to search. Her marks, the debrief and halving all narrow
// them in this one way.
import ./tree { Call, Tree, root }
import ./verdict

// What's known so far. There's a guilty call at or under `wrong`, and outside the `right` ones.
pub data Findings { wrong: Size = root, right: List<Size> = [] }

// Records what opening a suspect showed.
pub fn Findings.add(edit self, at: Size, is_wrong: Bool) {
  if is_wrong { @wrong = at } else { @right.push(at) }
}

// The wrong call, and each call that it made and that hasn't been cleared, is always a suspect.
pub spec fn is_next_in_line(parents: [Size?], findings: Findings, at: Int) -> Bool {
  at == findings.wrong
    or (at > findings.wrong
      and parents.get(at) is some(some(caller))
      and caller == findings.wrong
      and not findings.right.has(at))
}

// A suspect is the wrong call, or one that a suspect made and that hasn't been cleared.
spec fn counts_only_suspects(parents: [Size?], findings: Findings, counts: [Int]) -> Bool {
  every at, count in counts {
    if count > 0 and at != findings.wrong {
      parents.get(at) is some(some(caller))
        and caller < at
        and (counts.get(caller) else 0) > 0
        and not findings.right.has(at)
    }
  }
}

// Each call that a suspect made is a suspect too, unless it has been cleared.
spec fn counts_every_suspect(parents: [Size?], findings: Findings, counts: [Int]) -> Bool {
  every at, count in counts {
    if parents.get(at) is some(some(caller)) and caller < at and counts[caller] > 0 {
      count > 0 or findings.right.has(at)
    }
  }
}

// Returns, for each call, the number of suspects at or under it. That's 0 if it's set aside.
pub fn suspect_counts(parents: [Size?], findings: Findings) -> List<Int> {
  claim result.size == parents.size
  claim every at in 0..parents.size {
    if is_next_in_line(parents, findings, at) { result[at] > 0 }
  }

  claim counts_only_suspects(parents, findings, result)
  claim counts_every_suspect(parents, findings, result)

  var counts = List<Int>()
  for at, parent in parents {
    is_left = at == findings.wrong
      or (parent is some(caller) and counts[caller] > 0 and not findings.right.has(at))
    counts.push(if is_left { 1 } else { 0 })
  }

  for at in reverse 0..parents.size {
    invariant counts.size == parents.size and every count in counts { count >= 0 }

    if at != findings.wrong and parents[at] is some(caller) { counts[caller] += counts[at] }
  }

  counts
}

pub fn is_suspect(parents: [Size?], findings: Findings, at: Size) -> Bool {
  suspect_counts(parents, findings)[at] > 0
}

pub spec fn are_true(calls: [Call], findings: Findings) -> Bool {
  verdict.is_wrong(calls, findings.wrong)
    and every at in findings.right { not verdict.is_wrong(calls, at) }
}

// True findings leave a guilty suspect. The last wrong suspect is one, since any wrong call that it
// made would be a later one.
pub proof fn some_suspect_is_guilty(calls: Tree, findings: Findings, counts: [Int]) {
  require are_true(calls, findings), counts.size == calls.size, counts[findings.wrong] > 0
  require counts_every_suspect(calls.map(call => call.parent), findings, counts)
  claim any at in 0..calls.size { counts[at] > 0 and verdict.is_guilty(calls, at) }

  found = range_list(0, calls.size).map(at => counts[at] > 0 and verdict.is_wrong(calls, at))
  prove found[findings.wrong]
  last = found.find_last_where(is_found => is_found) else root
  prove counts[last] > 0 and verdict.is_guilty(calls, last)
}

// More findings leave no more suspects, if their wrong call was a suspect already.
pub proof fn suspects_never_rise(
  parents: [Size?],
  earlier: Findings,
  later: Findings,
  before: [Int],
  after: [Int],
  end: Int,
) {
  require before.size == parents.size, after.size == parents.size, 0 <= end <= parents.size
  require counts_every_suspect(parents, earlier, before)
  require counts_only_suspects(parents, later, after)
  require later.wrong < parents.size, before[later.wrong] > 0
  require every at in earlier.right { later.right.has(at) }
  claim every at in 0..end {
    if after[at] > 0 { before[at] > 0 }
  }

  claim after[..end].count(count => count > 0) <= before[..end].count(count => count > 0)

  if end > 0 {
    suspects_never_rise(parents, earlier, later, before, after, end - 1)
  }
}
