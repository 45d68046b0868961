// Her marks, and the suspects that they leave.
import random
import extra/tui { Frame }
import ./app { App }
import ./cases { Case }
import ./helpers {
  Player, call_pane_words, down, escape, had_set_aside, left, right, set_aside, tree_words, words,
}
import ./routines { Routine }
import ./verdict
import ./wording

test "a mark can be changed or rubbed out, but not the checkout's" {
  var marks = Marks.new()
  marks.toggle(3, :right)
  marks.toggle(3, :wrong)
  marks.toggle(root, :right)
  expect marks.get(3) == :wrong and marks.get(root) == :wrong
  marks.toggle(3, :wrong)
  expect marks.get(3) is none and marks.findings([none, 0, 0, 0]) == Findings {}
}

test "true marks, in any order, never set aside every guilty call" (
  number: cases.CaseNumber,
  picks: List<u8>,
) {
  calls = Case.numbered(number).calls
  parents = calls.map(call => call.parent)
  var marks = Marks.new()
  for pick in picks {
    at = Int(pick) % calls.size
    marks.toggle(at, if calls[at].is_wrong() { :wrong } else { :right })
    counts = suspects.suspect_counts(parents, marks.findings(parents))
    expect verdict.guilty_calls(calls).any(guilty => counts[guilty] > 0)
  }
}

fn suspects_in_tree(app: App) -> List<Size> {
  counts = app.suspects().at_or_under
  List.filled_by(counts.size, at => Size(at)).filter(at => counts[at] > 0)
}

test "in every case, marking each opening truly leaves the suspects that the final debrief has" {
  set_time_limit(120s)
  var rng = random.new(3)
  for number in 1..=cases.case_count {
    calls = Case.numbered(number).calls
    var app = App.new(number), shown = List<List<Size>>()
    var openings = List.filled_by(calls.size - 1, at => Size(at + 1))
    rng.shuffle(edit openings)
    for at in openings {
      app.selected = at
      app.work.open(at)
      app.mark(if calls[at].is_wrong() { :wrong } else { :right })
      shown.push(suspects_in_tree(app))
      expect app.suspects().total == suspects_in_tree(app).size
    }

    app.accuse()
    expect app.work.steps().filter_map(step => step.after()) == shown
  }
}

// Goes to a function's first use, and presses some keys there.
fn screen_at(edit player: Player, name: Str, keys: Str = "") -> Frame {
  player.visit(name, keys: keys)
  player.screen()
}

// In case 16, both of these calls are wrong, and neither is under the other.
fn after_two_true_marks() -> Player {
  var player = Player.new(16)
  for name in ["percent_of", "sales_tax"] { player.visit(name, keys: "\rw") }
  player
}

test "a mark on a call that was set aside shows, but changes no suspects" {
  var player = after_two_true_marks()
  frame = screen_at(edit player, "tax_rate")
  expect tree_words(frame).contains("· 2 suspects ")
  expect tree_words(frame).contains(" sales_tax $5.12 ✗ tax_rate ")
  expect not tree_words(frame).contains("tax_rate (")
  expect call_pane_words(screen_at(edit player, "sales_tax")).contains(had_set_aside)
  expect tree_words(screen_at(edit player, "percent_of")).contains(" ✗ round_cents (1) ")

  _ = player.press("ayd")
  rows = player.debrief_rows()
  expect rows[0].starts_with("percent_of 1 ") and rows[0].ends_with(" 41 → 2")
  expect rows[1].starts_with("sales_tax ") and rows[1].ends_with(" spare")

  _ = player.press(escape)
  _ = player.press(escape)
  expect not call_pane_words(screen_at(edit player, "sales_tax")).contains(had_set_aside)
}

test "rubbing a mark out lets a later one count, and a mark that's made again is her latest" {
  var player = after_two_true_marks()
  expect tree_words(screen_at(edit player, "percent_of", "w")).contains("· 4 suspects ")
  expect tree_words(screen_at(edit player, "tax_rate")).contains(" ✗ tax_rate (1) ")
  expect not call_pane_words(screen_at(edit player, "sales_tax")).contains(had_set_aside)

  again = screen_at(edit player, "percent_of", "w")
  expect tree_words(again).contains("· 4 suspects ")
  expect call_pane_words(again).contains(had_set_aside)
}

test "a mistaken mark is taken on trust, and once it's changed, it's her latest" {
  var player = Player.new(1)
  expect tree_words(screen_at(edit player, "delivery_fee", "\rr")).contains("· 23 suspects ")
  expect tree_words(screen_at(edit player, "parcel_weight", "\rw")).contains("· 23 suspects ")

  changed = screen_at(edit player, "delivery_fee", "w")
  expect tree_words(changed).contains("· 4 suspects ")
  expect call_pane_words(changed).contains(had_set_aside)
  expect tree_words(screen_at(edit player, "postage"))
    .contains("parcel_weight 1950 g ✗ line_weight (1) line_weight (1) line_weight (1) postage")
}

// Calls of a function whose inputs take as many rows, and that made as many calls, are as tall.
test "in every case, a call's pane fits a standard screen when it says that marks set it aside" {
  set_time_limit(120s)
  var kinds = Set<(Routine, Size, Size)>()
  for number in 1..=cases.case_count {
    calls = Case.numbered(number).calls
    for at in 1..calls.size {
      request = calls[at].request
      kind =
        (request.routine(), wording.inputs(request).size, calls.count(call => call.parent == at))
      if kinds.has(kind) { continue }
      kinds.add(kind)

      // Another of the checkout's calls, marked wrong, sets this one aside.
      var player = Player.new(number)
      made = player.app.work.calls_made_by(root)
      player.app.selected = made[if at < made[1] { 1 } else { 0 }]
      _ = player.press("\rw")
      player.app.selected = at
      shown = call_pane_words(player.press("\rr"))
      expect shown.contains("{had_set_aside} Purpose ") and shown.contains("w wrong h hint")
    }
  }
}

test "marks narrow the suspects, and can be taken back" {
  var player = Player.new(3)
  expect words(player.press(down)).contains("Calls · 45 suspects")
  expect call_pane_words(player.screen())
    .contains("leaves 28 suspects. If it's right, that leaves 17.")
  cleared = words(player.press("\rr{down}"))
  expect cleared.contains("17 suspects") and cleared.contains("goods_total $66.81 ✓")
  expect call_pane_words(player.screen()).contains(set_aside)
  expect words(player.press("/parcel\r\rw")).contains("Calls · 5 suspects")
  expect words(player.press("w")).contains("Calls · 17 suspects")
}

// In case 1, the first two calls of line_weight are guilty, and the third is innocent.
test "a true mark sets other calls aside, whether they're guilty or not" {
  var player = Player.new(1)
  marked = player.press("/line_weight\r\rw")
  expect call_pane_words(marked).contains("Result 300 g") and words(marked).contains("· 1 suspect ")

  (keys, judgment) =
    each(("n", "You found it."), ("nn", "That call is innocent."), (left, "misled"))
  expect call_pane_words(player.press(keys)).contains("open it. {set_aside}")
  expect words(player.press("ay")).contains(judgment)
}

test "a guilty call under one that's rightly marked right is set aside, and still wins" {
  var player = Player.new(1415)
  marked = player.press("/delivery_fee\r\rr")
  expect call_pane_words(marked).contains("Result $10.60") and words(marked).contains("23 suspects")
  expect call_pane_words(player.press("/express_fee\r{right}")).contains("open it. {set_aside}")
  expect words(player.press("ay")).contains("You found it.")
  expect call_pane_words(player.press(escape)).contains("percent_of · use 3 of 4")
}

test "a closed call can't be marked" {
  var player = Player.new(3)
  expect words(player.press(down + each("r", "w"))).contains("45 suspects")
}

test "a mistaken mark doesn't change the verdict" {
  var player = Player.new(3)
  expect words(player.press(down.repeat(32) + "\rray")).contains("You found it.")
}
