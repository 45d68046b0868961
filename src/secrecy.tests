// Tests that nothing is given away, without listing the ways that it could be. Each scene is played
// twice: on a real case, and on a twin that differs in all that the student hasn't paid to see. She
// mustn't be able to tell them apart, by any character, color or key.
import random
import ./cases { Case, CaseNumber }
import ./helpers { Glimpse, Player, standard_screen, tall_screen, up, words }
import ./investigation { Investigation }

fn expect_twin_looks_the_same(number: CaseNumber, size: (Int, Int), scene: fn(edit Player)) {
  var real = Player.new(number, size), rng = random.new(number)
  expected = watch(edit real, scene)

  // The twin has another number, since a case's secrets can be worked out from that.
  var twin = Player.new(if number % 10 == 9 { number - 1 } else { number + 1 }, size)
  work = real.app.work
  twin.app.work =
    Investigation.new(cases.disguised(Case.numbered(number), work.openings, work.hints, edit rng))
  seen = watch(edit twin, scene)

  expect not expected.is_empty() and seen.size == expected.size
  for at, glimpse in expected {
    for row, runs in glimpse.rows { expect runs == seen[at].rows[row] }
    expect glimpse == seen[at]
  }
}

fn watch(edit player: Player, scene: fn(edit Player)) -> List<Glimpse> {
  player.start_watching()
  scene(edit player)
  player.seen else panic("it was watching")
}

test "no key at a closed call gives anything away" {
  set_time_limit(120s)
  expect_twin_looks_the_same(each(1, 3), standard_screen, (edit player) => {
    events = player.choices().filter(event => event is not :key(:enter | :char(' '), _))
    for at in 0..player.app.work.call_count() {
      for event in events {
        if player.app.selected != at or player.app.dialog is not none { player.go_to(at) }
        _ = player.send(event)
      }
    }

    expect player.app.work.openings.is_empty()
  })
}

test "an opening, a mark or a hint gives away nothing about any other call" {
  set_time_limit(120s)
  number = each(4..=6)
  keys = each("\r", "\rr", "\rw", "\rh")
  expect_twin_looks_the_same(number, tall_screen, (edit player) => {
    for at in 0..player.app.work.call_count() {
      player.go_to(at)
      if at % 3 == number % 3 { _ = player.press(keys) }
      _ = player.press("/")
    }
  })
}

// With no hints, all of them, or any share between, and in an order that leaves some spare.
test "the debrief gives away nothing about an opening that has no hint" {
  set_time_limit(120s)
  number = each(1..=4)
  share = each(0.0, 0.5, 0.8, 1.0)
  expect_twin_looks_the_same(number, standard_screen, (edit player) => {
    var rng = random.new(number)
    for _ in 0..10 {
      player.go_to(rng.below(player.app.work.call_count()))
      _ = player.press(
        "\r{if rng.chance(share) { "h" } else { "" }}{["", "r", "w"][rng.below(3)]}d"
      )
      expect player.app.dialog == :debrief
      for _ in 0..player.app.work.openings.size { _ = player.press(up) }
    }
  })
}

type Step = go_to(u8) | choose(u8)
type Steps = List<Step> where it.size <= 60

fn take_step(edit player: Player, step: Step) {
  match step {
    :go_to(choice) => player.go_to(Int(choice) % player.app.work.call_count())
    :choose(choice) => {
      events = player.choices()
      _ = player.send(events[Int(choice) % events.size])
    }
  }
}

test "random play gives nothing away, on any case and any screen" (
  number: CaseNumber,
  extra_columns: u8,
  extra_rows: u8,
  steps: Steps,
) {
  set_time_limit(120s)
  size = (20 + Int(extra_columns) % 100, 8 + Int(extra_rows) % 55)
  expect_twin_looks_the_same(number, size, (edit player) => {
    for step in steps { take_step(edit player, step) }
  })
}

test "before she opens anything, the only value on any page is the checkout's" {
  var player = Player.new(each(1..=10), tall_screen)
  for at in 1..player.app.work.call_count() {
    player.app.go_to(at)

    // These are the two totals in the header, and the checkout's row in the tree.
    page = words(player.press("rwh"))
    expect page.count("$") == 3
      and not [" g ", " kg ", "%", " units "].any(unit => page.contains(unit))
    search = words(player.press("/"))
    expect search.count("$") == 3 and search.count(" closed") == player.app.work.uses(at).calls.size
  }
}
