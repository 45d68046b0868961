// The student's own notes on which results look right and wrong. They may be mistaken, and they
// have no effect on the verdict.
import ./halving { Findings }
import ./tree { root }

pub table Mark | symbol: Str {
  right        | "✓"
  wrong        | "✗"
}

pub type Marks { by_call: Map<Size, Mark> = Map() }
  claim not @by_call.has(root)

pub fn Marks.new() -> Marks { Marks {} }

pub fn Marks.get(self, at: Size) -> Mark? {
  if at == root { :wrong } else { @by_call.get(at) }
}

// Making the same mark again rubs it out. The checkout is known to be wrong, so its mark stays.
pub fn Marks.toggle(edit self, at: Size, mark: Mark) {
  if at == root { return }
  if @get(at) == mark { _ = @by_call.swap_remove(at) } else { @by_call[at] = mark }
}

// Follows the last wrong call in the tree, since that has no other wrong call under it.
pub fn Marks.findings(self) -> Findings {
  claim @get(result.wrong) == :wrong
  claim every at in result.right { @get(at) == :right }

  var findings = Findings {}
  for at, mark in @by_call {
    match mark {
      :right => findings.right.push(at)
      :wrong => findings.wrong = max(findings.wrong, at)
    }
  }

  findings
}
