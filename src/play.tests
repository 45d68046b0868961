// Plays generated games on the screen, and on a plain model of the game's rules. After each
// move, the two have to agree on what she has paid, on what's left to suspect and on each row of
// the debrief. At the end, they have to agree on what she proved, and on the debrief again.
import random
import ./cases { Case, CaseNumber }
import ./halving
import ./helpers {
  Player, call_pane_words, chosen, details_words, dialog_words, down, escape, had_set_aside, home,
  left, question_words, right, set_aside, up, words,
}
import ./marks { Mark }
import ./models/plain_calls { due, is_guilty, is_wrong, name, returned }
import ./models/plain_replay { plain_steps }
import ./replay { Step }
import ./tree { Call, root }

table Key   | typed: Text {
  open      | "\r"
  hint      | "h"
  right     | "r"
  wrong     | "w"
  search    | "/\r"
  rule_book | "bb"
  help      | "?\r"
  debrief   | "d{up}{escape}"
  call_off  | "an"
  wander    | "{left}n{right}N"
}

// She goes to a call, and presses some keys there.
data Move { place: u8, keys: Keys }
type Keys = List<Key> where it.size <= 4
type Moves = List<Move> where it.size <= 12

data Game {
  calls: List<Call>,
  opened: Set<Size> = Set(),
  hinted: Set<Size> = Set(),
  marks: Map<Size, Mark> = Map(),  // in the order that she made them
  is_over: Bool = false,
}

fn Game.press(edit self, at: Size, key: Key) {
  if at == root { return }
  if key is :open { @opened.add(at) }
  if not @opened.has(at) { return }
  if key is :hint { @hinted.add(at) }
  mark = Mark.from_name(key.name) else return
  is_rubbed_out = @marks.get(at) == mark
  @marks.retain((other, _) => other != at)
  if not is_rubbed_out { @marks[at] = mark }
}

// Returns the call, its caller and so on, up to the checkout.
fn Game.path(self, at: Size) -> List<Size> {
  var path: List<Size> = [at]
  if @calls[at].parent is some(parent) { path.append(@path(parent)) }
  path
}

// Crosses calls off a list, a mark at a time. Returns the suspects, and the calls that had been
// crossed off before their marks.
fn Game.follow_marks(self) -> (List<Size>, List<Size>) {
  var remaining = List.filled_by(@calls.size, at => Size(at)), too_late = List<Size>()
  for at, mark in @marks {
    if remaining.has(at) {
      remaining.retain(suspect => @path(suspect).has(at) == (mark is :wrong))
    } else {
      too_late.push(at)
    }
  }

  (remaining, too_late)
}

fn Game.closed_proof(self, accused: Size) -> List<Size> {
  List.filled_by(@calls.size, at => Size(at)).filter(at => {
    (at == accused or @calls[at].parent == accused) and at != root and not @opened.has(at)
  })
}

// Returns what the verdict says between the two counts and halving's steps.
fn Game.remark(self, accused: Size, halving_count: Int) -> Str {
  if not is_guilty(@calls, accused) { return "" }
  if not @closed_proof(accused).is_empty() { return " You hadn't proved it." }
  if @opened.size < halving_count { return " You beat it!" }
  if @opened.size == halving_count { " A tie." } else { " Halving wins this one." }
}

fn Game.title(self, at: Size) -> Text {
  called = name(@calls[at])
  if @calls.count(call => name(call) == called) == 1 { return called }
  "{called} {@calls[..at].count(call => name(call) == called) + 1}"
}

fn Game.truth(self, at: Size) -> Mark {
  if is_wrong(@calls[at]) { :wrong } else { :right }
}

fn Game.is_judged(self, at: Size) -> Bool { @is_over or @hinted.has(at) }

fn Game.is_misjudged(self, at: Size) -> Bool {
  @is_judged(at) and @marks.has(at) and @marks[at] != @truth(at)
}

// Returns a call's row in the debrief, and its details. A closed call has no step. `shown` is what
// the last row that isn't spare ended with.
fn Game.debrief_row(self, at: Size, step: Step?, edit shown: Text) -> (Text, Text) {
  var row = "{@title(at)} {returned(@calls[at])}"
  var details = if not @is_judged(at) {
    "A hint, or your accusation, will show whether its result is right. "
  } else if is_wrong(@calls[at]) {
    "Its result should be {due(@calls[at])}. "
  } else {
    ""
  }

  taken = step
    else return (
      "{row} not opened",
      "{details}It's part of your accusation's proof, and it was closed.",
    )

  row.add(if @is_judged(at) { " {@truth(at).name}" } else { " ?" })
  match taken.effect {
    :spare(_) => {
      row.add(" spare")
      details.add("Your earlier openings had set it aside.")
    }
    :split(split) => {
      (total, under) = (split.before.size, split.at_or_under)
      after = split.after?.size else if under == total - under { under } else { none }
      shown = after.map(count => "{count}") else "?"
      row.add(" {total} → {shown}")
      details.add("It had {under} of the {total} suspects at or under it. ")
      details.add(match split.better {
        some(better) => "Halving would have opened {@title(better.at)}, with {better.at_or_under}."
        none => "No split was more even."
      })
    }
    :unsure => {
      row.add(" {shown} → ?")
      shown = "?"
      details.add("Whether it was a suspect depends on an earlier opening with no hint.")
    }
  }

  if @hinted.has(at) { row.add(" hint") }
  if @is_misjudged(at) { row.add(" marked {@marks[at].name}") }
  if not @is_over and @marks.has(at) {
    row.add(if @marks[at] is :right { " ✓" } else { " ✗" })
  }

  (row, details)
}

fn expect_ending_agrees(player: Player, game: Game, accused: Size) {
  var ending = copy player
  ending.app.selected = accused
  closed = game.closed_proof(accused)
  warning = match closed.size {
    0 => ""
    1 => " 1 call of its proof is closed."
    else => " {closed.size} calls of its proof are closed."
  }

  expect question_words(ending.press("a")).contains("were right.{warning} You get one")
  count = halving.solve(game.calls).openings.size
  expect dialog_words(ending.press("y"))
    .contains("and halving opened {count}.{game.remark(accused, count)} Halving opens")

  not_opened = if is_guilty(game.calls, accused) { closed } else { [] }
  expect_debrief_agrees(ending, Game { ..game, is_over: true }, not_opened)
}

fn expect_debrief_agrees(player: Player, game: Game, not_opened: [Size]) {
  var looking = copy player
  openings = game.opened.keys()
  steps = plain_steps(game.calls, openings, openings.filter(at => game.is_judged(at)))
  var last_count = "{game.calls.size}"
  rows = steps.map(step => game.debrief_row(step.at, step, edit last_count))
    + not_opened.map(at => game.debrief_row(at, none, edit last_count))

  frame = looking.press("d")
  spare = steps.count(step => step.effect is :spare(_))
  mistakes =
    openings.count(at => game.is_misjudged(at)).with_noun("mistaken mark", "mistaken marks")
  hints = game.hinted.size.with_noun("hint", "hints")
  expect dialog_words(frame).contains(
    " {openings.size.with_noun("opening", "openings")}, {spare} spare, {mistakes}, {hints} "
  )
  expect words(frame).contains(" (going by hints) ") == openings.any(at => not game.is_judged(at))
  expect words(frame).contains("You opened nothing.") == rows.is_empty()
  if rows.is_empty() { return }

  first_mistake = openings.find_where(at => game.is_misjudged(at)) else 0
  expect chosen(frame) == rows[if game.is_over { first_mistake } else { rows.size - 1 }].0

  // One ↓ too many shows that there's no further row.
  for place in 0..=rows.size {
    shown = looking.press(if place == 0 { home } else { down })
    expect (chosen(shown), details_words(shown)) == rows[min(place, rows.size - 1)]
  }
}

fn expect_game_agrees(number: CaseNumber, moves: [Move]) {
  var player = Player.new(number), game = Game { calls: Case.numbered(number).calls }
  for move in moves {
    at = Size(Int(move.place) % game.calls.size)
    for key in move.keys {
      player.app.selected = at
      _ = player.press(key.typed)
      game.press(at, key)
    }

    player.app.selected = at
    frame = player.screen()
    (suspects, too_late) = game.follow_marks()
    expect words(frame).contains(
      "Openings: {game.opened.size} Calls · {suspects.size.with_noun("suspect", "suspects")} "
    )
    expect Set.of(player.app.work.openings) == game.opened
      and Set.of(player.app.work.hints) == game.hinted

    under = suspects.count(suspect => game.path(suspect).has(at))
    is_closed = at != root and not game.opened.has(at)
    expect call_pane_words(frame).contains(set_aside) == (is_closed and not suspects.has(at))
    expect call_pane_words(frame).contains(had_set_aside) == too_late.has(at)
    if is_closed and suspects.has(at) {
      expect call_pane_words(frame).contains("wrong, that leaves {under} suspect")
      expect call_pane_words(frame).contains("right, that leaves {suspects.size - under}.")
    }

    expect_debrief_agrees(player, game, not_opened: [])
  }

  calls = game.opened.size.with_noun("call", "calls")
  hints = if game.hinted.is_empty() {
    ""
  } else {
    " with {game.hinted.size.with_noun("hint", "hints")}"
  }

  for accused in [player.app.selected, halving.solve(game.calls).accused] {
    expect_ending_agrees(player, game, accused)
  }

  expect dialog_words(player.press("ay")).contains("You opened {calls}{hints}, and")
}

test "any game agrees with the plain model" (number: CaseNumber, moves: Moves) {
  set_time_limit(120s)
  expect_game_agrees(number, moves)
}

// Generated lists are mostly short, and few of their marks meet.
test "a long game agrees with the plain model" {
  set_time_limit(120s)
  number = each(1..=10)
  var rng = random.new(number)
  expect_game_agrees(number, List.filled_by(25, _ => {
    keys: Keys = List.filled_by(4, _ => Key.all[rng.below(Key.all.size)])
    Move { place: u8(rng.below(256)), keys }
  }))
}

// In case 3, parcel_weight in row 30 is under delivery_fee in row 29, and made rows 31 to 34.
test "a game with several hints, and wrong marks from the bottom up, agrees with the plain model" {
  expect_game_agrees(3, [
    Move { place: 30, keys: [:open, :hint, :wrong] },
    Move { place: 29, keys: [:open, :search, :wrong] },
    Move { place: 31, keys: [:open, :hint, :right] },
    Move { place: 32, keys: [:search, :wander] },
  ])
}

// A hint and a mistaken mark make a row as long as it can be, and it has other details before the
// hint. Rows with the same function and use, and results that are as wide, are laid out alike, so
// it draws just the first of each kind.
test "in every case, nothing in a debrief's row or its details is cut off" {
  set_time_limit(120s)
  var kinds = Set<(Text, Size, Size)>()
  for number in 1..=cases.case_count {
    game = Game { calls: Case.numbered(number).calls }
    for at in 1..game.calls.size {
      kind = (game.title(at), returned(game.calls[at]).size, due(game.calls[at]).size)
      if kinds.has(kind) { continue }
      kinds.add(kind)

      mistake: Key = if game.truth(at) is :wrong { :right } else { :wrong }
      expect_game_agrees(number, [
        Move { place: u8(at), keys: [:open] },
        Move { place: u8(at), keys: [:hint, mistake] },
      ])
    }
  }
}
