// The game as a whole: its count of openings, the next case, and any keys at all.
import ./cases
import ./helpers { Player, down, end, escape, left, page_down, right, up, words }

test "opening a call again, or the checkout, costs nothing" {
  var player = Player.new(3)
  expect words(player.press("\r{down}\r\r{down}\r{up}\r")).contains("Openings: 2")
}

test "the next case starts fresh, and the first follows the last" {
  var player = Player.new(cases.case_count)
  _ = player.press("{down}\rayc")
  expect player.app == App.new(1)
}

test "the next case is the next number, from the verdict or from the tree" {
  var player = Player.new(3)
  _ = player.press("ay")
  _ = player.press(each("", escape))
  _ = player.press("c")
  expect player.app == App.new(4)
}

test "at the checkout, c, v, y, r, w and h do nothing, and the guides leave the screen as it was" {
  var player = Player.new(1)
  start = player.screen().runs()
  for key in ["c", "v", "y", "r", "w", "h"] { expect player.press(key).runs() == start }
  for (opening, closing) in [("?", escape), ("b", "b")] {
    expect player.press(opening).runs() != start and player.press(closing).runs() == start
  }
}

const keys_to_try = [
  up,
  down,
  down,
  down,
  left,
  right,
  page_down,
  end,
  "\t",
  escape,
  "\r",
  "\r",
  " ",
  "r",
  "w",
  "h",
  "n",
  "N",
  "/",
  "b",
  "?",
  "a",
  "y",
  "v",
  "c",
  "d",
  "e",
  "é",
]

test "under any keys and on any screen, the count is the number of calls she has seen" (
  number: cases.CaseNumber,
  columns: u8,
  rows: u8,
  choices: List<u8>,
) {
  set_time_limit(120s)
  var player = Player.new(number, (columns, rows))
  for choice in choices {
    before = copy player.app
    _ = player.press(keys_to_try[Int(choice) % keys_to_try.size])
    expect player.app.selected < player.app.work.call_count()

    if player.app.work.outcome is none {
      seen =
        List.filled_by(player.app.work.call_count(), at => player.app.work.look(at) is not none)
      expect player.app.work.openings.size == seen.count(is_seen => is_seen) - 1
    } else if before.work.outcome is not none {
      expect player.app.work == before.work
    }
  }
}
