// Plays the dialogs on screens that are too short for them.
import extra/term_ui as ui
import extra/tui { Frame }
import ./debrief { Player, home }
import ./view { down, escape, words }

const end = "\x1b[F"

// Returns the rows inside the top dialog's border, without a scrollbar. Its corners are the only
// ones that are cyan, since it has the focus.
fn dialog_rows(frame: Frame) -> List<Text> {
  var corners = List<(Size, Size)>()
  for row, runs in frame.runs() {
    var column = 0
    for run in runs {
      for char in run.text.chars {
        if char is '╭' | '╯' and run.style.color == :cyan { corners.push((column, row)) }
        column += 1
      }
    }
  }

  [(left, top), (right, bottom)] = corners else panic("one dialog has the focus")
  frame.text().lines()[top + 1..bottom].map(line => {
    var row = ""
    for char in line.char_list()[left + 1..right] {
      row.push_char(if char == '┃' { ' ' } else { char })
    }

    "{row.trim()}"
  })
}

test "on a short screen, the arrows scroll the help, and its keys stay in view" {
  var player = Player.new(1, (60, 12))
  top = dialog_rows(player.press("?"))
  expect top[0].starts_with("One routine in") and top.last() == "↑↓ scroll  enter play  q quit"
  expect dialog_rows(player.press(down))[..7] == top[1..8]

  bottom = dialog_rows(player.press(end))
  expect bottom.any(row => row.starts_with("d      see the debrief"))
    and bottom.last() == top.last()
  expect dialog_rows(player.press(home)) == top
  expect ui.highlighted_text(player.press("\r")).starts_with("checkout")
}

test "they scroll the verdict too, which starts at its top each time" {
  var player = Player.new(1, (60, 12))
  player.visit("line_weight")
  top = dialog_rows(player.press("ay"))
  expect top[0] == "✓ You found it."
  expect top[8..] == ["↑↓ scroll  c next case  escape see the guilty call", "d debrief  q quit"]

  bottom = player.press(end)
  expect words(bottom).contains("line_weight 300 g wrong 4 → 1")
    and dialog_rows(bottom)[8..] == top[8..]
  _ = player.press(escape)
  expect dialog_rows(player.press("v")) == top
}
