// What the tests share: the keys, a player who presses them, ways to read the screen, and made-up
// trees. The plain versions that they compare the game with are in models/.
import extra/term_ui as ui
import extra/tui { Event, Frame, Run, Style }
import ./app { App }
import ./cases { Case, CaseNumber }
import ./faults { Fault }
import ./tree { Call, Tree }
import ./view

// What a terminal sends for each key. Escape has to be the last key of a `press`, since it's read
// as Alt if another comes with it.
pub const up = "\x1b[A"
pub const down = "\x1b[B"
pub const right = "\x1b[C"
pub const left = "\x1b[D"
pub const home = "\x1b[H"
pub const end = "\x1b[F"
pub const page_up = "\x1b[5~"
pub const page_down = "\x1b[6~"
pub const backspace = "\x7f"
pub const escape = "\x1b"

// The mouse's columns and rows count from 1.
pub fn click(column: Int, row: Int) -> Text { "\x1b[<0;{column};{row}M\x1b[<0;{column};{row}m" }

pub fn wheel_up(column: Int, row: Int) -> Text { "\x1b[<64;{column};{row}M" }

pub fn wheel_down(column: Int, row: Int) -> Text { "\x1b[<65;{column};{row}M" }

pub const standard_screen = (80, 24)
pub const tall_screen = (80, 60)  // This has room for the largest tree.

// Plays the game with no terminal. The session keeps the focus, and how far each list has scrolled.
pub type Player {
  pub app: App,
  pub session: ui.Session,
  pub readonly seen: List<Glimpse>? = none,  // every screen since `start_watching`
}

pub fn Player.new(number: CaseNumber, size: (Int, Int) = standard_screen) -> Player {
  Player { app: App.new(number), session: ui.Session.new(size) }
}

pub fn Player.screen(edit self) -> Frame {
  edit app = @app
  frame = @session.render((edit provider) => with ui.View = edit provider { view.show(edit app) })
  if edit @seen is some(seen) { seen.push(Glimpse(frame, @session, @app.number)) }
  frame
}

pub fn Player.press(edit self, keys: Str) -> Frame {
  @session.send_keys(keys)
  @screen()
}

pub fn Player.send(edit self, event: Event) -> Frame {
  @session.send_event(event)
  @screen()
}

// Clicks on a call's row, in a tree that hasn't scrolled.
pub fn Player.click_call(edit self, at: Size) -> Frame {
  @press(click(20, first_tree_row + at + 1))
}

// Selects a call and closes any dialog, with no keys.
pub fn Player.go_to(edit self, at: Size) {
  @app.go_to(at)
  _ = @screen()
}

// Finds a use of a function by searching, and presses some keys there.
pub fn Player.visit(edit self, name: Str, use: Int = 1, keys: Str = "\r") {
  _ = @press("/{name}{down.repeat(use - 1)}\r{keys}")
}

// Returns the question about the selected call, and the verdict on it.
pub fn Player.accuse(edit self) -> (Text, Text) {
  (question_words(@press("a")), dialog_words(@press("y")))
}

// Returns what the screen listens for, so that a key that's added later is tried too. It leaves out
// q and y, which end the game and the case.
pub fn Player.choices(self) -> List<Event> {
  @session.active_events().filter(event => event is not :key(:char('q' | 'y'), _))
}

// Reads each row of the debrief as she chooses it, from Home down to the last.
pub fn Player.debrief_rows(edit self) -> List<Text> {
  var rows = List<Text>(), row = chosen(@press(home))
  while not row.is_empty() and rows.last() != row {
    rows.push(row)
    row = chosen(@press(down))
  }

  rows
}

pub fn Player.debrief_details(edit self, row: Size) -> Text {
  details_words(@press("{home}{down.repeat(row)}"))
}

pub fn Player.start_watching(edit self) {
  @seen = []
  _ = @screen()
}

pub fn first_case_with(fault: Fault) -> CaseNumber {
  for number in 1..=cases.case_count {
    if Case.numbered(number).fault == fault { return number }
  }

  panic("every fault is in some case")
}

// Returns a player who has accused the checkout, and closed the verdict.
pub fn after_accusing(number: CaseNumber, size: (Int, Int) = standard_screen) -> Player {
  var player = Player.new(number, size)
  _ = player.press("ay{escape}")
  player
}

// All that she can notice at one moment, apart from the case's number.
pub data Glimpse {
  rows: List<List<Run>>,
  cursor: (Int, Int)?,
  events: List<Event>,
  timer: Duration?,
}

fn Glimpse.new(frame: Frame, session: ui.Session, number: CaseNumber) -> Glimpse {
  var masked = copy frame
  masked.put(0, 0, "#".repeat("Case {number}".size), Style {})
  Glimpse {
    rows: masked.runs(),
    cursor: masked.cursor,
    events: session.active_events(),
    timer: session.next_timeout(),
  }
}

// Where things are on a screen that's 80 wide.
data Columns { start: Size, end: Size }

const whole_screen = Columns { start: 0, end: 80 }
const tree_pane = Columns { start: 0, end: 36 }
const call_pane = Columns { start: 36, end: 80 }
const wide_dialog = Columns { start: 3, end: 77 }
const narrow_dialog = Columns { start: 16, end: 64 }
const tree_text = Columns { start: 1, end: 33 }
const search_text = Columns { start: 4, end: 75 }
const debrief_text = Columns { start: 4, end: 76 }

// Each of these reads the screen or one part of it, without borders or line breaks.
pub fn words(frame: Frame) -> Text { words_in(frame, whole_screen) }

pub fn tree_words(frame: Frame) -> Text { words_in(frame, tree_pane) }

pub fn call_pane_words(frame: Frame) -> Text { words_in(frame, call_pane) }

pub fn dialog_words(frame: Frame) -> Text { words_in(frame, wide_dialog) }

// This is for the questions before an accusation and before quitting.
pub fn question_words(frame: Frame) -> Text { words_in(frame, narrow_dialog) }

// Returns the highlighted row of the tree, a search or the debrief.
pub fn chosen(frame: Frame) -> Text { squeezed(ui.highlighted_text(frame)) }

// Returns what the debrief says of its chosen row, between the rule under the list and the keys.
pub fn details_words(frame: Frame) -> Text {
  below = frame.text().cut_text("│ ──────────").1 else panic("there's a rule under the list")
  var text = ""
  for line in below.lines()[1..] {
    if line.contains("↑↓ choose") { break }
    text.add(part_of(line, debrief_text))
  }

  squeezed(text)
}

const first_tree_row = 2  // under the header and the pane's border

// Returns a call's row in the tree. It has blanks for its branches, and leaves out its mark.
pub fn tree_line(frame: Frame, at: Size) -> Text {
  without_borders(part_of(frame.text().lines()[first_tree_row + at], tree_text))
}

// Returns the style of some text in a call's row of the tree.
pub fn tree_style(frame: Frame, at: Size, text: Str) -> Style {
  style_in_row(frame, first_tree_row + at, text)
}

// Returns the style of some text, in the first row that has the words `near`.
pub fn style_near(frame: Frame, near: Str, text: Str) -> Style {
  row = frame.text().lines().find_where(line => squeezed(line).contains(near))
  style_in_row(frame, row else panic("no row has {near}"), text)
}

fn style_in_row(frame: Frame, row: Size, text: Str) -> Style {
  frame.runs()[row].first_where(run => run.text.contains(text))?.style
    else panic("the row doesn't have {text}")
}

// Returns the 11 rows of a search's list on a standard screen, without the scrollbar.
pub fn search_list(frame: Frame) -> Text {
  rows = frame.text().lines()[7..18].map(line => "{part_of(line, search_text).trim_end()}")
  "{rows.join("\n").trim_end()}"
}

// Returns the rows of the use that's chosen in a search.
pub fn chosen_use(frame: Frame) -> List<Text> {
  ui.highlighted_text(frame).lines().map(row => "{row}")
}

// Returns the rows inside the top dialog's border, without a scrollbar. Its corners are the only
// ones that are cyan, since it has the focus.
pub fn dialog_rows(frame: Frame) -> List<Text> {
  var corners = List<(Size, Size)>()
  for row, runs in frame.runs() {
    var column = 0
    for run in runs {
      for char in run.text.chars {
        if char is '╭' | '╯' and run.style.color == :cyan { corners.push((column, row)) }
        column += 1
      }
    }
  }

  [(start, top), (stop, bottom)] = corners else panic("one dialog has the focus")
  frame.text().lines()[top + 1..bottom].map(line => {
    var row = ""
    for char in line.char_list()[start + 1..stop] {
      row.push_char(if char == '┃' { ' ' } else { char })
    }

    "{row.trim()}"
  })
}

pub fn squeezed(text: Str) -> Text { text.words().list().join(" ") }

fn words_in(frame: Frame, columns: Columns) -> Text {
  squeezed(frame.text().lines().map(line => without_borders(part_of(line, columns))).join(" "))
}

fn part_of(line: Str, columns: Columns) -> Text {
  var text = ""
  for column, char in line.char_list() {
    if columns.start <= column < columns.end { text.push_char(char) }
  }

  text
}

fn without_borders(line: Str) -> Text {
  var text = ""
  for char in line.chars {
    text.push_char(if char is '─'..='╿' { ' ' } else { char })
  }

  text
}

// The two sentences that a call's pane has for a call that her marks set aside.
pub const set_aside =
  "Your marks set it aside. If they're true, a guilty call is among the suspects that are left."

pub const had_set_aside = "Your earlier marks had set it aside."

pub fn made_up_call(parent: Size?, is_wrong: Bool) -> Call {
  Call { request: :units_to_pay(1), result: if is_wrong { 2 } else { 1 }, right_result: 1, parent }
}

// Returns a wrong root, and a call for each pair, which picks its parent and says if it's wrong.
pub fn made_up_tree(rest: [(u8, Bool)]) -> Tree {
  var calls: List<Call> = [made_up_call(none, true)]
  for (parent, is_wrong) in rest { calls.push(made_up_call(Int(parent) % calls.size, is_wrong)) }
  calls
}
