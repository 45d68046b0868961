import ./cases
import ./helpers {
  Player, call_pane_words, down, end, escape, left, page_down, right, set_aside, tall_screen, up,
  words,
}

test "opening a call again, or the checkout, costs nothing" {
  var player = Player.new(3)
  expect words(player.press("\r{down}\r\r{down}\r{up}\r")).contains("Openings: 2")
}

test "the next case starts fresh, and the first follows the last" {
  var player = Player.new(cases.case_count)
  _ = player.press("{down}\rayc")
  expect player.app == App.new(1)
}

test "the next case is the next number, from the verdict or from the tree" {
  var player = Player.new(3)
  _ = player.press("ay")
  _ = player.press(each("", escape))
  _ = player.press("c")
  expect player.app == App.new(4)
}

test "q quits from the tree, the help and the verdict, and only those offer it" {
  (keys, quits) = each(
    ("", true),
    ("?", true),
    ("ay", true),
    ("b", false),
    ("a", false),
    ("/", false),
    ("d", false),
    ("ayd", false),
  )
  var player = Player.new(3)
  expect words(player.press(keys)).contains("q quit") == quits
  _ = player.press("q")
  expect player.session.has_quit() == quits
}

test "marks narrow the suspects, and can be taken back" {
  var player = Player.new(3)
  expect words(player.press(down)).contains("Calls · 45 suspects")
  expect call_pane_words(player.screen())
    .contains("leaves 28 suspects. If it's right, that leaves 17.")
  cleared = words(player.press("\rr{down}"))
  expect cleared.contains("17 suspects") and cleared.contains("goods_total $66.81 ✓")
  expect call_pane_words(player.screen()).contains(set_aside)
  expect words(player.press("/parcel\r\rw")).contains("Calls · 5 suspects")
  expect words(player.press("w")).contains("Calls · 17 suspects")
}

// In case 1, the first two calls of line_weight are guilty, and the third is innocent.
test "a true mark sets other calls aside, whether they're guilty or not" {
  var player = Player.new(1)
  marked = player.press("/line_weight\r\rw")
  expect call_pane_words(marked).contains("Result 300 g") and words(marked).contains("· 1 suspect ")

  (keys, judgment) =
    each(("n", "You found it."), ("nn", "That call is innocent."), (left, "misled"))
  expect call_pane_words(player.press(keys)).contains("open it. {set_aside}")
  expect words(player.press("ay")).contains(judgment)
}

test "a guilty call under one that's rightly marked right is set aside, and still wins" {
  var player = Player.new(1415)
  marked = player.press("/delivery_fee\r\rr")
  expect call_pane_words(marked).contains("Result $10.60") and words(marked).contains("23 suspects")
  expect call_pane_words(player.press("/express_fee\r{right}")).contains("open it. {set_aside}")
  expect words(player.press("ay")).contains("You found it.")
  expect call_pane_words(player.press(escape)).contains("percent_of · use 3 of 4")
}

test "a closed call can't be marked" {
  var player = Player.new(3)
  expect words(player.press(down + each("r", "w"))).contains("45 suspects")
}

test "a mistaken mark doesn't change the verdict" {
  var player = Player.new(3)
  expect words(player.press(down.repeat(32) + "\rray")).contains("You found it.")
}

test "before she opens anything, the only value on any page is the checkout's" {
  var player = Player.new(each(1..=10), tall_screen)
  for at in 1..player.app.work.call_count() {
    player.app.go_to(at)

    // These are the two totals in the header, and the checkout's row in the tree.
    page = words(player.press("rwh"))
    expect page.count("$") == 3
      and not [" g ", " kg ", "%", " units "].any(unit => page.contains(unit))
    search = words(player.press("/"))
    expect search.count("$") == 3 and search.count(" closed") == player.app.uses().0.size
  }
}

const keys_to_try = [
  up,
  down,
  down,
  down,
  left,
  right,
  page_down,
  end,
  "\t",
  escape,
  "\r",
  "\r",
  " ",
  "r",
  "w",
  "h",
  "n",
  "N",
  "/",
  "b",
  "?",
  "a",
  "y",
  "v",
  "c",
  "d",
  "e",
  "é",
]

test "under any keys and on any screen, the count is the number of calls she has seen" (
  number: cases.CaseNumber,
  columns: u8,
  rows: u8,
  choices: List<u8>,
) {
  set_time_limit(120s)
  var player = Player.new(number, (columns, rows))
  for choice in choices {
    before = copy player.app
    _ = player.press(keys_to_try[Int(choice) % keys_to_try.size])
    expect player.app.selected < player.app.work.call_count()

    if player.app.work.outcome is none {
      seen =
        List.filled_by(player.app.work.call_count(), at => player.app.work.look(at) is not none)
      expect player.app.work.openings.size == seen.count(is_seen => is_seen) - 1
    } else if before.work.outcome is not none {
      expect player.app.work == before.work
    }
  }
}
