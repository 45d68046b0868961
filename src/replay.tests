import random
import ./cases { Case }
import ./tree { Call }
import ./verdict

fn call(parent: Size?, is_wrong: Bool) -> Call {
  Call { request: :units_to_pay(1), result: if is_wrong { 2 } else { 1 }, right_result: 1, parent }
}

fn is_within(calls: [Call], at: Size, top: Size) -> Bool {
  at == top or (calls[at].parent is some(parent) and is_within(calls, parent, top))
}

// Follows the rules slowly, by crossing calls off a list of suspects. It tries both answers for a
// call that has none, and keeps each different list that could be left.
pub fn plain_steps(calls: [Call], openings: [Size], answered: [Size]) -> List<Step> {
  var lists: List<List<Size>> = [List.filled_by(calls.size, at => Size(at))], taken = List<Step>()
  for at in openings {
    was_wrong = calls[at].result != calls[at].right_result
    var next = List<List<Size>>(), opened = Split { at, suspects: 0 }, better: Split? = none
    for left in lists {
      if not left.has(at) {
        next.push_unique(left)
        continue
      }

      (opened, better) = plain_splits(calls, left, at)
      for answer in [true, false] {
        if answered.has(at) and answer != was_wrong { continue }
        next.push_unique(left.filter(suspect => is_within(calls, suspect, at) == answer))
      }
    }

    taken.push(Step { opened, before: only_one(lists), after: only_one(next), better })
    lists = next
  }

  taken
}

fn only_one(lists: [List<Size>]) -> List<Size>? {
  if lists.size == 1 { lists[0] } else { none }
}

// Returns her split of the suspects, and the most even one if that's better.
fn plain_splits(calls: [Call], left: [Size], at: Size) -> (Split, Split?) {
  splits = left.map(top => Split {
    at: top,
    suspects: left.count(suspect => is_within(calls, suspect, top)),
  })

  opened = splits.first_where(split => split.at == at) else panic("it's a suspect")
  better = splits
    .filter(split => larger_side(split, left.size) < larger_side(opened, left.size))
    .min_by(split => larger_side(split, left.size))
  (opened, better)
}

fn larger_side(split: Split, total: Int) -> Int { max(split.suspects, total - split.suspects) }

fn expect_sound_replay(calls: Tree, edit rng: random.Rng) {
  var openings = List.filled_by(calls.size - 1, at => Size(at + 1))
  rng.shuffle(edit openings)
  taken = steps(calls, openings, openings)
  expect taken == plain_steps(calls, openings, openings)

  guilty = verdict.guilty_calls(calls)
  for step in taken {
    (some(before), some(after)) = (step.before, step.after) else panic("every call is answered")
    expect after.any(at => guilty.has(at)) and after.size <= before.size
  }
}

// With only some answers, it has to say all that those settle, and nothing that they don't.
fn expect_discreet_replay(calls: Tree, edit rng: random.Rng) {
  var openings = List.filled_by(calls.size - 1, at => Size(at + 1))
  rng.shuffle(edit openings)
  share = rng.float()
  answered = openings.filter(_ => rng.chance(share))
  taken = steps(calls, openings, answered)
  expect taken == plain_steps(calls, openings, answered)

  // The accusation never takes back what it said.
  for place, final in steps(calls, openings, openings) {
    step = taken[place]
    if step.is_spare() { expect final.is_spare() }
    if step.before is not none { expect Step { ..step, after: final.after } == final }
    if step.after is not none { expect step == final }
    if step.before?.size == 2 * step.opened.suspects {
      expect final.after?.size == step.opened.suspects
    }
  }

  // It says the same whichever of the other calls are wrong.
  twin: Tree = List.filled_by(calls.size, at => {
    if at == root or answered.has(at) { calls[at] } else { call(calls[at].parent, rng.chance(0.5)) }
  })

  expect steps(twin, openings, answered) == taken
}

test "in every case, opening the calls in a random order agrees with a plain version" {
  set_time_limit(120s)
  var rng = random.new(1)
  for number in 1..=cases.case_count { expect_sound_replay(Case.numbered(number).calls, edit rng) }
}

test "in every case, so does a replay with only some answers, and it gives no others away" {
  set_time_limit(120s)
  var rng = random.new(2)
  for number in 1..=cases.case_count {
    expect_discreet_replay(Case.numbered(number).calls, edit rng)
  }
}

test "so does any tree" (rest: List<(u8, Bool)>, seed: u8) {
  var calls: List<Call> = [call(none, true)], rng = random.new(seed)
  for (parent, is_wrong) in rest { calls.push(call(Int(parent) % calls.size, is_wrong)) }
  expect_sound_replay(calls, edit rng)
  expect_discreet_replay(calls, edit rng)
}

test "in every case, halving's own openings have its counts, and no split is more even" {
  set_time_limit(120s)
  for number in 1..=cases.case_count {
    calls = Case.numbered(number).calls
    openings = halving.solve(calls).openings
    opened = openings.map(opening => opening.at)
    taken = steps(calls, opened, opened)
    expect taken.filter_map(step => step.after?.size)
      == openings.map(opening => opening.suspects_left)
    expect taken.all(step => not step.is_spare() and step.better is none)
  }
}

test "a wrong call under a right one is spare if it's opened second, and followed if it's first" {
  calls: Tree = [call(none, true), call(0, false), call(1, true)]
  expect steps(calls, [1, 2], [1, 2]).map(step => (step.is_spare(), step.after))
    == [(false, [0]), (true, [0])]
  expect steps(calls, [2, 1], [1, 2]).map(step => (step.is_spare(), step.after))
    == [(false, [2]), (true, [2])]
}

test "after a suspect with no answer, an opening is spare only if it would be either way" {
  calls: Tree = [call(none, true), call(0, each(true, false)), call(0, false), call(2, false)]
  taken = steps(calls, [1, 2, 3], [2])
  expect taken[0].before == [0, 1, 2, 3] and taken.all(step => step.after is none)
  expect taken.map(step => step.is_spare()) == [false, false, true]
}
