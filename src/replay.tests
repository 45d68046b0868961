import random
import ./cases { Case }
import ./helpers { made_up_call, made_up_tree }
import ./models/plain_replay { plain_steps }
import ./tree { Call }
import ./verdict

fn expect_sound_replay(calls: Tree, edit rng: random.Rng) {
  var openings = List.filled_by(calls.size - 1, at => Size(at + 1))
  rng.shuffle(edit openings)
  taken = steps(calls, openings, openings)
  expect taken == plain_steps(calls, openings, openings)

  guilty = verdict.guilty_calls(calls)
  for step in taken {
    (some(before), some(after)) = (step.before(), step.after()) else panic("every call is answered")
    expect after.any(at => guilty.has(at)) and after.size <= before.size
  }
}

// With only some answers, it has to say all that those settle, and nothing that they don't.
fn expect_discreet_replay(calls: Tree, edit rng: random.Rng) {
  var openings = List.filled_by(calls.size - 1, at => Size(at + 1))
  rng.shuffle(edit openings)
  share = rng.float()
  answered = openings.filter(_ => rng.chance(share))
  taken = steps(calls, openings, answered)
  expect taken == plain_steps(calls, openings, answered)

  // The accusation never takes back what it said.
  for place, final in steps(calls, openings, openings) {
    step = taken[place]
    if step.effect is :spare(_) { expect final.effect is :spare(_) }
    if step.after() is not none { expect step == final }
    if step.effect is :split(split) {
      expect final == Step { ..step, effect: :split(Split { ..split, after: final.after() }) }
      if split.before.size == 2 * split.at_or_under {
        expect final.after()?.size == split.at_or_under
      }
    }
  }

  // It says the same whichever of the other calls are wrong.
  twin: Tree = List.filled_by(calls.size, at => {
    if at == root or answered.has(at) {
      calls[at]
    } else {
      made_up_call(calls[at].parent, rng.chance(0.5))
    }
  })

  expect steps(twin, openings, answered) == taken
}

test "in every case, a replay of openings in a random order agrees with a plain version" {
  set_time_limit(120s)
  var rng = random.new(1)
  for number in 1..=cases.case_count { expect_sound_replay(Case.numbered(number).calls, edit rng) }
}

test "in every case, a replay with some answers agrees with a plain one, and gives no others away" {
  set_time_limit(120s)
  var rng = random.new(2)
  for number in 1..=cases.case_count {
    expect_discreet_replay(Case.numbered(number).calls, edit rng)
  }
}

test "on any tree, a replay with all or some answers agrees with a plain version" (
  rest: List<(u8, Bool)>,
  seed: u8,
) {
  calls = made_up_tree(rest)
  var rng = random.new(seed)
  expect_sound_replay(calls, edit rng)
  expect_discreet_replay(calls, edit rng)
}

test "in every case, halving's own openings have its counts, and no split is more even" {
  set_time_limit(120s)
  for number in 1..=cases.case_count {
    calls = Case.numbered(number).calls
    openings = halving.solve(calls).openings
    opened = openings.map(opening => opening.at)
    taken = steps(calls, opened, opened)
    expect taken.filter_map(step => step.after()?.size)
      == openings.map(opening => opening.suspects_left)
    expect taken.all(step => step.effect is :split(split) and split.better is none)
  }
}

test "a wrong call under a right one is spare if it's opened second, and followed if it's first" {
  calls: Tree = [made_up_call(none, true), made_up_call(0, false), made_up_call(1, true)]
  expect steps(calls, [1, 2], [1, 2]).map(step => (step.effect is :spare(_), step.after()))
    == [(false, [0]), (true, [0])]
  expect steps(calls, [2, 1], [1, 2]).map(step => (step.effect is :spare(_), step.after()))
    == [(false, [2]), (true, [2])]
}

test "after a suspect with no answer, an opening is spare only if it would be either way" {
  calls: Tree = [
    made_up_call(none, true),
    made_up_call(0, each(true, false)),
    made_up_call(0, false),
    made_up_call(2, false),
  ]
  taken = steps(calls, [1, 2, 3], [2])
  expect taken[0].before() == [0, 1, 2, 3] and taken.all(step => step.after() is none)
  expect taken.map(step => step.effect is :spare(_)) == [false, false, true]
}
