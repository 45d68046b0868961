// Plays the dialogs on screens that are too short for them.
import extra/term_ui as ui
import ./app { Dialog }
import ./helpers {
  Player, dialog_rows, down, end, escape, home, page_down, page_up, squeezed, standard_screen, up,
  words,
}

test "on a short screen, the arrows scroll the help, and its keys stay in view" {
  var player = Player.new(1, (60, 12))
  top = dialog_rows(player.press("?"))
  expect top[0].starts_with("One routine in") and top.last() == "↑↓ scroll  enter play  q quit"
  expect dialog_rows(player.press(down))[..7] == top[1..8]

  bottom = dialog_rows(player.press(end))
  expect bottom.any(row => row.starts_with("d      see the debrief"))
    and bottom.last() == top.last()
  expect dialog_rows(player.press(home)) == top
  expect ui.highlighted_text(player.press("\r")).starts_with("checkout")
}

test "on a short screen, the verdict scrolls, and starts at its top each time" {
  var player = Player.new(1, (60, 12))
  player.visit("line_weight")
  top = dialog_rows(player.press("ay"))
  expect top[0] == "✓ You found it."
  expect top[8..] == ["↑↓ scroll  c next case  escape see the guilty call", "d debrief  q quit"]

  bottom = player.press(end)
  expect words(bottom).contains("line_weight 300 g wrong 4 → 1")
    and dialog_rows(bottom)[8..] == top[8..]
  _ = player.press(escape)
  expect dialog_rows(player.press("v")) == top
}

test "c in the verdict moves on by just one case, whether or not the verdict scrolls" {
  var player = Player.new(1, each((60, 12), standard_screen))
  _ = player.press("ay{end}")
  shown = words(player.press("c"))
  expect shown.starts_with("Case 2 ") and shown.contains("Openings: 0") and player.app == App.new(2)
}

// The keys that open a dialog, and the ones that it has to show. A new dialog needs a row here.
table way_in(dialog: Dialog) -> (Text, Str) {
  :help       => ("?", "enter play q quit")
  :verdict    => ("ay", "c next case escape see the guilty call d debrief q quit")
  :accusation => ("a", "y accuse escape keep looking")
  :rule_book  => ("b", "↑↓ scroll escape close")
  :search     => ("/", "↑↓ choose enter go there escape")
  :debrief    => ("{down}\rd", "↑↓ choose enter go there escape")
}

const widths = [40, 41, 47, 50, 60, 61, 75, 76, 80, 120]

fn joined(rows: [Text]) -> Text { squeezed(rows.join(" ")) }

test "on any screen of 40 by 10 or more, every dialog's keys are in view wherever it's scrolled to" {
  set_time_limit(120s)
  (opening, keys) = way_in(each(Dialog.all))
  for columns in widths {
    for rows in 10..=24 {
      var player = Player.new(1, (columns, rows))
      for pressed in [opening, down, page_down, end] {
        expect joined(dialog_rows(player.press(pressed))).contains(keys)
      }
    }
  }
}

// Returns a dialog's rows on a screen that's tall enough for all of them.
fn whole(dialog: Dialog, columns: Int) -> List<Text> {
  var player = Player.new(1, (columns, 100))
  dialog_rows(player.press(way_in(dialog).0))
}

// Returns the rows of text, which end at the last blank row.
fn above_keys(rows: [Text]) -> List<Text> {
  copy rows[
    ..rows.find_last_where(row => row.is_empty()) else panic("a blank row is above the keys")
  ]
}

fn expect_scrolls_through(edit player: Player, text: [Text]) {
  shown = above_keys(dialog_rows(player.screen())).size
  last = text.size - shown
  expect shown > 0 and last > 0

  var moves = List.filled_by(last + 1, at => (down, min(at + 1, last)))
  moves.append([(up, last - 1), (home, 0), (up, 0), (end, last)])
  moves.append([(page_up.repeat(text.size), 0), (page_down.repeat(text.size), last)])
  for (keys, first) in [("", 0)] + moves {
    rows = dialog_rows(player.press(keys))
    expect above_keys(rows) == text[first..first + shown]
      and rows[shown + 1].starts_with("↑↓ scroll")
  }
}

test "a dialog of text that fits is shown whole, and any other can be read a line at a time" {
  set_time_limit(120s)
  (dialog, widest) = each((Dialog.help, 76), (Dialog.verdict, 76), (Dialog.accusation, 50))
  columns = each(widths)
  plain = whole(dialog, columns)
  text = above_keys(whole(dialog, min(columns, widest) - 1))  // The scrollbar takes a column.
  for rows in 10..=plain.size + 3 {
    var player = Player.new(1, (columns, rows))
    shown = dialog_rows(player.press(way_in(dialog).0))
    if plain.size + 2 <= rows {
      expect shown == plain and not joined(shown).contains("↑↓ scroll")
    } else {
      expect_scrolls_through(edit player, text)
    }
  }
}

test "the help keeps its place behind the question about quitting, but not once it's closed" {
  var player = Player.new(16, each((60, 12), (40, 10)))
  top = player.press("{down}\r?")
  scrolled = player.press(down.repeat(3))
  expect scrolled.runs() != top.runs()
  _ = player.press("q{down}{end}")
  expect player.press(escape).runs() == scrolled.runs()
  expect player.press("\r?").runs() == top.runs()
}

test "a dialog starts or stops scrolling as the screen is resized" {
  var player = Player.new(1)
  plain = player.press(each("?", "ay"))
  player.session.resize((60, 12))
  expect words(player.press(end)).contains("↑↓ scroll")
  player.session.resize((80, 24))
  expect player.screen().runs() == plain.runs()
}
