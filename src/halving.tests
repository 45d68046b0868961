import ./cases { Case }
import ./helpers { made_up_call, made_up_tree }
import ./models/plain_calls { is_within }
import ./tree { Call }

test "halving opens 4 of a chain of 16 calls, wherever the fault is" {
  guilty = each(0..16)
  solution = solve(List.filled_by(16, at => made_up_call(Size.of(at - 1), at <= guilty)))
  expect solution.accused == guilty
  expect solution.openings.map(opening => opening.suspects_left) == [8, 4, 2, 1]
}

test "halving accuses a guilty checkout only after it has cleared each call that it made" {
  solution = solve([
    made_up_call(none, true),
    made_up_call(0, false),
    made_up_call(0, false),
    made_up_call(0, false),
  ])
  expect solution.accused == 0 and solution.openings.map(opening => opening.at) == [1, 2, 3]
}

test "halving opens nothing if there's only one call" {
  expect solve([made_up_call(none, true)]) == Solution { openings: [], accused: 0 }
}

// Plays the strategy slowly, by crossing calls off a list of suspects.
fn plain_solution(calls: [Call]) -> Solution {
  var suspects = List.filled_by(calls.size, at => Size(at)), openings = List<Opening>()
  while suspects.size > 1 {
    at = suspects[1..].min_by(top => {
      inside = suspects.count(suspect => is_within(calls, suspect, top))
      max(inside, suspects.size - inside)
    }) else panic("there are two suspects")

    was_wrong = calls[at].result != calls[at].right_result
    suspects.retain(suspect => is_within(calls, suspect, at) == was_wrong)
    openings.push(Opening { at, suspects_left: suspects.size })
  }

  Solution { openings, accused: suspects[0] }
}

test "in every case, halving opens the calls that a plain version does" {
  set_time_limit(120s)
  for number in 1..=cases.case_count {
    case = Case.numbered(number)
    solution = solve(case.calls)
    expect solution == plain_solution(case.calls)
    expect case.calls[solution.accused].request.routine() == case.fault.routine
  }
}

test "halving agrees with a plain version on any tree" (rest: List<(u8, Bool)>) {
  calls = made_up_tree(rest)
  expect solve(calls) == plain_solution(calls)
}
