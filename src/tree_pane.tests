// The tree of calls: what its rows show, and moving through them.
import extra/term_ui as ui
import ./cases { Case }
import ./faults { Fault }
import ./helpers {
  Player, after_accusing, call_pane_words, down, escape, first_case_with, left, right, squeezed,
  style_near, tall_screen, tree_line, tree_style, tree_words, words,
}
import ./models/plain_calls { depth, due, is_guilty, is_wrong, name, returned }

test "a case begins with the wrong total, the open checkout and the tree" {
  var player = Player.new(3)
  frame = player.screen()
  expect words(frame)
    .starts_with("Case 3 The total came to $79.15, but should be $79.65. Openings: 0")
  expect tree_words(frame).contains("checkout $79.15 ✗ goods_total (28) basket_total (23)")
  expect frame.text().contains("│ │ │ └ bulk_saving")
  expect call_pane_words(frame).contains("Result $79.15 should be $79.65")
}

test "Right goes down to a call, and Left goes up to its caller" {
  var player = Player.new(3)
  expect ui.highlighted_text(player.press(right.repeat(9))).contains("round_cents")
  expect ui.highlighted_text(player.press(down + left)).contains("line_total")
  expect ui.highlighted_text(player.press(left.repeat(9))).contains("checkout")
}

test "each call's row has its depth and its result, and after the verdict, whether it's guilty" {
  number = first_case_with(each(Fault.all))
  calls = Case.numbered(number).calls
  var playing = Player.new(number, tall_screen), over = after_accusing(number, tall_screen)
  for at in 0..calls.size { playing.app.work.open(at) }
  over.app.selected = 0
  (before, after) = (playing.screen(), over.screen())
  expect words(before).contains("came to {returned(calls[0])}, but should be {due(calls[0])}.")

  for at, call in calls {
    expect tree_line(before, at).starts_with("  ".repeat(depth(calls, at)) + name(call))
    expect squeezed(tree_line(before, at)) == "{name(call)} {returned(call)}"

    pointer = if is_guilty(calls, at) { " ◀" } else { "" }
    expect squeezed(tree_line(after, at)) == "{name(call)}{pointer} {returned(call)}"
    expect tree_style(after, at, returned(call)).color == if is_wrong(call) { :red } else { :green }
  }
}

// Returns the calls whose names are drawn in a certain way, in the tree's order.
fn styled_calls(edit player: Player, has_style: fn(Style) -> Bool) -> List<Size> {
  (frame, work) = (player.screen(), player.app.work)
  List
    .filled_by(work.call_count(), at => Size(at))
    .filter(at => has_style(tree_style(frame, at, work.routine(at).name)))
}

test "the other uses of the selected function have yellow names, and no other call does" {
  var player = Player.new(1, (80, 40))
  player.visit("line_total", keys: "")
  yellow = styled_calls(edit player, style => style.color == :yellow)
  expect yellow.size == 2 and yellow == player.app.work.calls_named("line_total")[1..]

  player.visit("goods_total", keys: "")
  expect styled_calls(edit player, style => style.color == :yellow).is_empty()
}

test "marks are green or red, and the names that they set aside are dim until she accuses" {
  var player = Player.new(1, (80, 40))
  player.visit("goods_total", keys: "\rr")
  player.visit("delivery_fee", keys: "\rw")
  marked = player.screen()
  expect style_near(marked, "goods_total $29.65", "✓").color == :green
  expect style_near(marked, "delivery_fee $3.50", "✗").color == :red
  dim = styled_calls(edit player, style => style.dim).map(at => player.app.work.routine(at))
  expect [Routine.checkout, :goods_total, :sales_tax].all(routine => dim.has(routine))
  expect not dim.has(:parcel_weight) and not dim.has(:postage)

  over = tree_words(player.press("ay{escape}"))
  expect over.contains("Calls · ◀ is guilty")
  expect over.contains("goods_total $29.65 ✓") and over.contains("delivery_fee $3.50 ✗")
  expect styled_calls(edit player, style => style.dim).is_empty()
}

test "a click on a call's row selects it, and doesn't open it" {
  var player = Player.new(1)
  _ = player.screen()
  pane = call_pane_words(player.click_call(player.app.work.calls_named("line_total")[0]))
  expect pane.contains("line_total · use 1 of 3 Closed.") and player.app.work.openings.is_empty()
  expect pane.contains(
    "If its result is wrong, that leaves 3 suspects. If it's right, that leaves 28."
  )
}
