import ./cases { Case }
import ./verdict

test "a mark can be changed or rubbed out, but not the checkout's" {
  var marks = Marks.new()
  marks.toggle(3, :right)
  marks.toggle(3, :wrong)
  marks.toggle(root, :right)
  expect marks.get(3) == :wrong and marks.get(root) == :wrong
  marks.toggle(3, :wrong)
  expect marks.get(3) is none and marks.findings() == Findings {}
}

test "true marks, in any order, never set aside every guilty call" (
  number: cases.CaseNumber,
  picks: List<u8>,
) {
  calls = Case.numbered(number).calls
  var marks = Marks.new()
  for pick in picks {
    at = Int(pick) % calls.size
    marks.toggle(at, if calls[at].is_wrong() { :wrong } else { :right })
    counts = halving.suspect_counts(calls.map(call => call.parent), marks.findings())
    expect verdict.guilty_calls(calls).any(guilty => counts[guilty] > 0)
  }
}
