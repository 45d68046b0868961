// Plays generated games on the screen, and on a plain model of the rules in NOTES.md. After each
// move, the two have to agree on what she has paid and on what's left to suspect.
import random
import ./app { App }
import ./cases { Case, CaseNumber }
import ./marks { Mark }
import ./tree { Call, root }
import ./view { call_pane_words, press, set_aside, words }

table Key   | typed: Str {
  open      | "\r"
  hint      | "h"
  right     | "r"
  wrong     | "w"
  search    | "/\r"
  rule_book | "bb"
  help      | "?\r"
  call_off  | "an"
  wander    | "\x1b[Dn\x1b[CN"
}

// She goes to a call, and presses some keys there.
data Move { place: u8, keys: Keys }
type Keys = List<Key> where it.size <= 4
type Moves = List<Move> where it.size <= 12

data Game {
  calls: List<Call>,
  opened: Set<Size> = Set(),
  hinted: Set<Size> = Set(),
  marks: Map<Size, Mark> = Map(),
}

fn Game.press(edit self, at: Size, key: Key) {
  if at == root { return }
  if key is :open { @opened.add(at) }
  if not @opened.has(at) { return }
  if key is :hint { @hinted.add(at) }
  mark = Mark.from_name(key.name) else return
  if @marks.get(at) == mark { _ = @marks.swap_remove(at) } else { @marks[at] = mark }
}

// Returns the call, its caller and so on, up to the checkout.
fn Game.path(self, at: Size) -> List<Size> {
  var path: List<Size> = [at]
  if @calls[at].parent is some(parent) { path.append(@path(parent)) }
  path
}

// A suspect is at or under the last call that's marked wrong, with none between that's marked
// right.
fn Game.suspects(self) -> List<Size> {
  top = @marks.keys().filter(at => @marks[at] is :wrong).max() else root
  List.filled_by(@calls.size, at => Size(at)).filter(at => {
    path = @path(at)
    path.find(top) is some(end) and not path[..end].any(step => @marks.get(step) == :right)
  })
}

fn expect_game_agrees(number: CaseNumber, moves: [Move]) {
  var app = App.new(number), game = Game { calls: Case.numbered(number).calls }
  for move in moves {
    at = Size(Int(move.place) % game.calls.size)
    for key in move.keys {
      app.selected = at
      _ = press(edit app, key.typed)
      game.press(at, key)
    }

    app.selected = at
    frame = press(edit app, "")
    suspects = game.suspects()
    expect words(frame).contains(
      "Openings: {game.opened.size} Calls · {suspects.size.with_noun("suspect", "suspects")} "
    )
    expect Set.of(app.work.openings) == game.opened and Set.of(app.work.hints) == game.hinted

    under = suspects.count(suspect => game.path(suspect).has(at))
    is_closed = at != root and not game.opened.has(at)
    expect call_pane_words(frame).contains(set_aside) == (is_closed and not suspects.has(at))
    if is_closed and suspects.has(at) {
      expect call_pane_words(frame).contains("wrong, that leaves {under} suspect")
      expect call_pane_words(frame).contains("right, that leaves {suspects.size - under}.")
    }
  }

  calls = game.opened.size.with_noun("call", "calls")
  hints = if game.hinted.is_empty() {
    ""
  } else {
    " with {game.hinted.size.with_noun("hint", "hints")}"
  }

  expect words(press(edit app, "ay"), (3, 77)).contains("You opened {calls}{hints}, and")
}

test "any game agrees with the plain model" (number: CaseNumber, moves: Moves) {
  set_time_limit(120s)
  expect_game_agrees(number, moves)
}

// Generated lists are mostly short, and few of their marks meet.
test "so does a long game" {
  set_time_limit(120s)
  number = each(1..=10)
  var rng = random.new(number)
  expect_game_agrees(number, List.filled_by(25, _ => {
    keys: Keys = List.filled_by(4, _ => Key.all[rng.below(Key.all.size)])
    Move { place: u8(rng.below(256)), keys }
  }))
}

// In case 3, parcel_weight in row 30 is under delivery_fee in row 29, and made rows 31 to 34.
test "so does one with several hints, and wrong marks that are made from the bottom up" {
  expect_game_agrees(3, [
    Move { place: 30, keys: [:open, :hint, :wrong] },
    Move { place: 29, keys: [:open, :search, :wrong] },
    Move { place: 31, keys: [:open, :hint, :right] },
    Move { place: 32, keys: [:search, :wander] },
  ])
}
