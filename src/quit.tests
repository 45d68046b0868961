// Plays the question that q asks before it throws a case away.
import ./debrief { Player }
import ./view { down, escape, words }

const question = "Quit case 16?"

test "q asks first in the tree and in the help, and only q and Escape answer" {
  var player = Player.new(16)
  player.visit("goods_total", keys: "\rw")
  tree = player.press("")
  asked = player.press("q")
  expect not player.session.has_quit() and words(asked).contains(question)
  expect words(asked, (16, 64)).contains("Your openings and marks won't be saved.")
  expect words(asked, (16, 64)).contains("q quit escape go back")
  for key in ["y", "\r", "w"] { expect player.press(key).runs() == asked.runs() }
  expect player.press(escape).runs() == tree.runs()

  help = player.press("?")
  expect player.read("q").contains(question)
  expect player.press(escape).runs() == help.runs()
  expect player.read("q").contains(question) and not player.session.has_quit()
  _ = player.press("q")
  expect player.session.has_quit()
}

test "q quits at once before her first opening, and after her accusation" {
  var player = Player.new(16)
  for keys in each(
    [down, ""],
    ["\r", "?"],
    ["{down}\r", "ay"],
    ["{down}\ray", escape],
    ["{down}\ray{escape}", "?"],
    ["{down}\ray", "c"],
  ) {
    _ = player.press(keys)
  }

  _ = player.press("q")
  expect player.session.has_quit()
}
