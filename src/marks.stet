// The student's own notes on which results look right and wrong. They may be mistaken, and they
// have no effect on the verdict.
import ./suspects { Findings }
import ./tree { root }

pub table Mark | symbol: Str {
  right        | "✓"
  wrong        | "✗"
}

data Entry { at: Size, mark: Mark }

// The marks that stand, in the order that she made them.
pub type Marks { entries: List<Entry> = [] }
  claim every entry in @entries { entry.at != root }
  claim @entries.all_distinct(entry => entry.at)

pub fn Marks.new() -> Marks { Marks {} }

pub fn Marks.get(self, at: Size) -> Mark? {
  if at == root { :wrong } else { @entries.first_where(entry => entry.at == at)?.mark }
}

// Making the same mark again rubs it out, and changing it makes it her latest. The checkout is
// known to be wrong, so its mark stays.
pub fn Marks.toggle(edit self, at: Size, mark: Mark) {
  if at == root { return }
  if @entries.find_where(entry => entry.at == at) is some(place) {
    if @entries.remove(place).mark == mark { return }
  }

  @entries.push(Entry { at, mark })
}

pub fn Marks.findings(self, parents: [Size?]) -> Findings {
  claim @get(result.wrong) == :wrong
  claim every at in result.right { @get(at) == :right }

  follow(parents, @entries)
}

// Whether the call has a mark that counts for nothing, since her earlier ones had set it aside.
pub fn Marks.came_too_late(self, parents: [Size?], at: Size) -> Bool {
  place = @entries.find_where(entry => entry.at == at) else return false
  not suspects.is_suspect(parents, follow(parents, @entries[..place]), at)
}

// A mark counts only if the ones before it left its call a suspect.
fn follow(parents: [Size?], entries: [Entry]) -> Findings {
  claim result.wrong == root or result.wrong < parents.size
  claim result.wrong == root or entries.has(Entry { at: result.wrong, mark: :wrong })
  claim every at in result.right { entries.has(Entry { at, mark: :right }) }

  latest = entries.last() else return Findings {}
  var findings = follow(parents, entries[..entries.size - 1])
  if suspects.is_suspect(parents, findings, latest.at) {
    findings.add(latest.at, latest.mark is :wrong)
  }

  findings
}

pub spec fn Marks.is_one_more_than(self, before: Marks) -> Bool {
  @entries.size > 0 and @entries[..@entries.size - 1] == before.entries
}

// One more mark leaves no more suspects, since it counts only if its call was one.
pub proof fn one_more_adds_no_suspects(parents: [Size?], before: Marks, after: Marks) {
  require after.is_one_more_than(before), parents.size > 0
  require suspects.suspect_counts(parents, before.findings(parents)) returns _
  require suspects.suspect_counts(parents, after.findings(parents)) returns _

  spec earlier = before.findings(parents)
  spec later = after.findings(parents)
  spec found = suspects.suspect_counts(parents, earlier)
  spec left = suspects.suspect_counts(parents, later)
  claim left.count(count => count > 0) <= found.count(count => count > 0)

  suspects.suspects_never_rise(parents, earlier, later, found, left, parents.size)
}
