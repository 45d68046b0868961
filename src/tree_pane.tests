// The tree of calls: what its rows show, and moving through them.
import extra/term_ui as ui
import ./cases { Case }
import ./faults { Fault }
import ./helpers {
  Player, after_accusing, call_pane_words, down, first_case_with, left, right, squeezed,
  tall_screen, tree_line, tree_words, words,
}
import ./models/plain_calls { depth, due, is_guilty, is_wrong, name, returned }

test "a case begins with the wrong total, the open checkout and the tree" {
  var player = Player.new(3)
  frame = player.screen()
  expect words(frame)
    .starts_with("Case 3 The total came to $79.15, but should be $79.65. Openings: 0")
  expect tree_words(frame).contains("checkout $79.15 ✗ goods_total (28) basket_total (23)")
  expect frame.text().contains("│ │ │ └ bulk_saving")
  expect call_pane_words(frame).contains("Result $79.15 should be $79.65")
}

test "Right goes down to a call, and Left goes up to its caller" {
  var player = Player.new(3)
  expect ui.highlighted_text(player.press(right.repeat(9))).contains("round_cents")
  expect ui.highlighted_text(player.press(down + left)).contains("line_total")
  expect ui.highlighted_text(player.press(left.repeat(9))).contains("checkout")
}

test "each call's row has its depth and its result, and after the verdict, whether it's guilty" {
  number = first_case_with(each(Fault.all))
  calls = Case.numbered(number).calls
  var playing = Player.new(number, tall_screen), over = after_accusing(number, tall_screen)
  for at in 0..calls.size { playing.app.work.open(at) }
  over.app.selected = 0
  (before, after) = (playing.screen(), over.screen())
  expect words(before).contains("came to {returned(calls[0])}, but should be {due(calls[0])}.")

  for at, call in calls {
    expect tree_line(before, at).starts_with("  ".repeat(depth(calls, at)) + name(call))
    expect squeezed(tree_line(before, at)) == "{name(call)} {returned(call)}"

    pointer = if is_guilty(calls, at) { " ◀" } else { "" }
    expect squeezed(tree_line(after, at)) == "{name(call)}{pointer} {returned(call)}"
    result = after.runs()[2 + at].first_where(run => run.text.contains(returned(call)))
    expect result?.style.color == if is_wrong(call) { :red } else { :green }
  }
}
