// A Session runs the view with no terminal.

test "the screen shows the tree of calls" {
  var app = App.new(1), session = ui.Session.new((80, 24))
  session.send_keys("\x1b[B")
  frame = session.render((edit provider) => with ui.View = edit provider { show(edit app) })
  expect frame.text().contains("basket_total") and frame.text().contains("└ line_total")
  expect ui.highlighted_text(frame).trim() == "├ goods_total"
}
