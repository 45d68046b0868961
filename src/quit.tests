// Quitting, and the question that q asks before it throws a case away.
import random
import ./cases { CaseNumber }
import ./helpers {
  Player, click, dialog_words, down, end, escape, home, left, page_down, page_up, question_words,
  right, up, wheel_down, words,
}

const question = "Quit case 16?"

test "q asks first in the tree and in the help, and only q and Escape answer" {
  var player = Player.new(16)
  player.visit("goods_total", keys: "\rw")
  tree = player.screen()
  asked = player.press("q")
  expect not player.session.has_quit() and words(asked).contains(question)
  expect question_words(asked).contains("Your openings and marks won't be saved.")
  expect question_words(asked).contains("q quit escape go back")
  for key in ["y", "\r", "w"] { expect player.press(key).runs() == asked.runs() }
  expect player.press(escape).runs() == tree.runs()

  help = player.press("?")
  expect dialog_words(player.press("q")).contains(question)
  expect player.press(escape).runs() == help.runs()
  expect dialog_words(player.press("q")).contains(question) and not player.session.has_quit()
  _ = player.press("q")
  expect player.session.has_quit()
}

test "with nothing to lose, q quits from the tree, the help and the verdict, and no other dialog" {
  (keys, quits) = each(
    ("", true),
    ("?", true),
    ("ay", true),
    ("b", false),
    ("a", false),
    ("/", false),
    ("d", false),
    ("ayd", false),
  )
  var player = Player.new(3)
  expect words(player.press(keys)).contains("q quit") == quits
  _ = player.press("q")
  expect player.session.has_quit() == quits
}

test "q quits at once before her first opening, and after her accusation" {
  var player = Player.new(16)
  for keys in each(
    [down, ""],
    ["\r", "?"],
    ["{down}\r", "ay"],
    ["{down}\ray", escape],
    ["{down}\ray{escape}", "?"],
    ["{down}\ray", "c"],
  ) {
    _ = player.press(keys)
  }

  _ = player.press("q")
  expect player.session.has_quit()
}

// Opens a call, and then presses whatever the screen listens for, short of quitting or accusing. So
// it reaches any dialog, and any key, that's added later. It looks at each screen on the way.
fn wander(number: CaseNumber, size: (Int, Int), look: fn(Player)) {
  var player = Player.new(number, size), rng = random.new(number)
  _ = player.press("{down}\r")
  for _ in 0..40 {
    look(player)
    events = player.choices()
    _ = player.send(events[rng.below(events.size)])
  }
}

const sizes = [(80, 24), (60, 12), (40, 10)]

test "in the middle of a case, no single key on any screen throws her work away" {
  set_time_limit(120s)
  wander(each(1..=4), each(sizes), player => {
    for event in player.session.active_events() {
      var slipped = player
      _ = slipped.send(event)
      expect not slipped.session.has_quit() and slipped.app.number == player.app.number
      expect slipped.app.work.openings.starts_with(player.app.work.openings)
    }
  })
}

// These are the keys that do something elsewhere, and then a paste, the wheel and a click.
const other_keys: List<Text> = [
  "ynNQrwhadbcv/? \r\t",
  "{up}{down}{right}{left}{home}{end}{page_up}{page_down}",
  "\x1b[200~q\x1b[201~{wheel_down(3, 3)}{click(3, 4)}",
]

test "only q and Escape answer the question about quitting, and Escape brings back her screen" {
  set_time_limit(120s)
  number = each(1..=10)
  wander(number, each(sizes), player => {
    if player.app.dialog is not (none | some(:help)) { return }
    var asked = player
    before = asked.screen()
    frame = asked.press("q")
    expect words(frame).contains("Quit case {number}?")
    expect words(frame).contains("q quit escape go back")
    for keys in other_keys { expect asked.press(keys).runs() == frame.runs() }
    expect asked.press(escape).runs() == before.runs()
    expect asked.app == player.app and not asked.session.has_quit()
  })
}
