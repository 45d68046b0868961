import random
import ./cases { Case }
import ./tree { Call }
import ./verdict

fn call(parent: Size?, is_wrong: Bool) -> Call {
  Call { request: :units_to_pay(1), result: if is_wrong { 2 } else { 1 }, right_result: 1, parent }
}

fn is_within(calls: [Call], at: Size, top: Size) -> Bool {
  at == top or (calls[at].parent is some(parent) and is_within(calls, parent, top))
}

// Follows the ticket's words slowly, by crossing calls off a list of suspects.
pub fn plain_steps(calls: [Call], openings: [Size]) -> List<Step> {
  var left = List.filled_by(calls.size, at => Size(at)), taken = List<Step>()
  for at in openings {
    before = copy left
    if not before.has(at) {
      taken.push(Step { opened: Split { at, suspects: 0 }, before, after: before, better: none })
      continue
    }

    splits = before.map(top => Split {
      at: top,
      suspects: before.count(suspect => is_within(calls, suspect, top)),
    })

    opened = splits.first_where(split => split.at == at) else panic("it's a suspect")
    better = splits
      .filter(split => larger_side(split, before.size) < larger_side(opened, before.size))
      .min_by(split => larger_side(split, before.size))

    was_wrong = calls[at].result != calls[at].right_result
    left.retain(suspect => is_within(calls, suspect, at) == was_wrong)
    taken.push(Step { opened, before, after: left, better })
  }

  taken
}

fn larger_side(split: Split, total: Int) -> Int { max(split.suspects, total - split.suspects) }

fn expect_sound_replay(calls: Tree, edit rng: random.Rng) {
  var openings = List.filled_by(calls.size - 1, at => Size(at + 1))
  rng.shuffle(edit openings)
  taken = steps(calls, openings)
  expect taken == plain_steps(calls, openings)

  guilty = verdict.guilty_calls(calls)
  for step in taken {
    expect step.after.any(at => guilty.has(at)) and step.after.size <= step.before.size
  }
}

test "in every case, opening the calls in a random order agrees with a plain version" {
  set_time_limit(120s)
  var rng = random.new(1)
  for number in 1..=cases.case_count { expect_sound_replay(Case.numbered(number).calls, edit rng) }
}

test "so does any tree" (rest: List<(u8, Bool)>, seed: u8) {
  var calls: List<Call> = [call(none, true)], rng = random.new(seed)
  for (parent, is_wrong) in rest { calls.push(call(Int(parent) % calls.size, is_wrong)) }
  expect_sound_replay(calls, edit rng)
}

test "in every case, halving's own openings have its counts, and no split is more even" {
  set_time_limit(120s)
  for number in 1..=cases.case_count {
    calls = Case.numbered(number).calls
    openings = halving.solve(calls).openings
    taken = steps(calls, openings.map(opening => opening.at))
    expect taken.map(step => step.after.size) == openings.map(opening => opening.suspects_left)
    expect taken.all(step => not step.is_spare() and step.better is none)
  }
}

test "a wrong call under a right one is spare if it's opened second, and followed if it's first" {
  calls: Tree = [call(none, true), call(0, false), call(1, true)]
  expect steps(calls, [1, 2]).map(step => (step.is_spare(), step.after))
    == [(false, [0]), (true, [0])]
  expect steps(calls, [2, 1]).map(step => (step.is_spare(), step.after))
    == [(false, [2]), (true, [2])]
}
