// Tests that nothing is given away, without listing the ways that it could be. Each scene is played
// twice: on a real case, and on a twin that differs in all that the student hasn't paid to see. She
// mustn't be able to tell them apart, by any character, color or key.
import random
import extra/term_ui as ui
import extra/tui { Event, Run }
import ./app { App }
import ./cases { Case, CaseNumber }
import ./helpers { standard_screen, tall_screen, up }
import ./investigation { Investigation }
import ./view

// All that she can notice at one moment.
data Glimpse { rows: List<List<Run>>, cursor: (Int, Int)?, events: List<Event>, timer: Duration? }

type Student { app: App, session: ui.Session, seen: List<Glimpse> = [] }

fn Student.new(take app: App, size: (Int, Int)) -> Student {
  var student = Student { app, session: ui.Session.new(size) }
  student.watch()
  student
}

fn Student.watch(edit self) {
  edit app = @app
  var frame =
    @session.render((edit provider) => with ui.View = edit provider { view.show(edit app) })

  // The twin has another number, since a case's secrets can be worked out from that.
  frame.put(0, 0, "#".repeat("Case {@app.number}".size), tui.Style {})
  @seen.push(Glimpse {
    rows: frame.runs(),
    cursor: frame.cursor,
    events: @session.active_events(),
    timer: @session.next_timeout(),
  })
}

fn Student.send(edit self, event: Event) {
  @session.send_event(event)
  @watch()
}

fn Student.press(edit self, keys: Str) {
  @session.send_keys(keys)
  @watch()
}

fn Student.go_to(edit self, at: Size) {
  @app.go_to(at)
  @watch()
}

// Returns what the screen listens for, so that a key that's added later is tried too. It leaves out
// q and y, which end the game and the secrecy.
fn Student.choices(self) -> List<Event> {
  @session.active_events().filter(event => event is not :key(:char('q' | 'y'), _))
}

fn expect_twin_looks_the_same(number: CaseNumber, size: (Int, Int), scene: fn(edit Student)) {
  var real = Student.new(App.new(number), size)
  scene(edit real)

  var rng = random.new(number)
  var twin_app = App.new(if number % 10 == 9 { number - 1 } else { number + 1 })
  work = real.app.work
  twin_app.work =
    Investigation.new(cases.disguised(Case.numbered(number), work.openings, work.hints, edit rng))
  var twin = Student.new(twin_app, size)
  scene(edit twin)

  for at, glimpse in real.seen {
    for row, runs in glimpse.rows { expect runs == twin.seen[at].rows[row] }
    expect glimpse == twin.seen[at]
  }
}

test "no key at a closed call gives anything away" {
  set_time_limit(120s)
  expect_twin_looks_the_same(each(1, 3), standard_screen, (edit student) => {
    events = student.choices().filter(event => event is not :key(:enter | :char(' '), _))
    for at in 0..student.app.work.call_count() {
      for event in events {
        if student.app.selected != at or student.app.dialog is not none { student.go_to(at) }
        student.send(event)
      }
    }

    expect student.app.work.openings.is_empty()
  })
}

test "an opening, a mark or a hint gives away nothing about any other call" {
  set_time_limit(120s)
  number = each(4..=6)
  keys = each("\r", "\rr", "\rw", "\rh")
  expect_twin_looks_the_same(number, tall_screen, (edit student) => {
    for at in 0..student.app.work.call_count() {
      student.go_to(at)
      if at % 3 == number % 3 { student.press(keys) }
      student.press("/")
    }
  })
}

// With no hints, all of them, or any share between, and in an order that leaves some spare.
test "the debrief gives away nothing about an opening that has no hint" {
  set_time_limit(120s)
  number = each(1..=4)
  share = each(0.0, 0.5, 0.8, 1.0)
  expect_twin_looks_the_same(number, standard_screen, (edit student) => {
    var rng = random.new(number)
    for _ in 0..10 {
      student.go_to(rng.below(student.app.work.call_count()))
      student.press("\r{if rng.chance(share) { "h" } else { "" }}{["", "r", "w"][rng.below(3)]}d")
      expect student.app.dialog == :debrief
      for _ in 0..student.app.work.openings.size { student.press(up) }
    }
  })
}

type Step = go_to(u8) | choose(u8)
type Steps = List<Step> where it.size <= 60

fn Student.take_step(edit self, step: Step) {
  match step {
    :go_to(choice) => @go_to(Int(choice) % @app.work.call_count())
    :choose(choice) => {
      events = @choices()
      @send(events[Int(choice) % events.size])
    }
  }
}

test "nor does anything else that she can do, on any screen" (
  number: CaseNumber,
  extra_columns: u8,
  extra_rows: u8,
  steps: Steps,
) {
  set_time_limit(120s)
  size = (20 + Int(extra_columns) % 100, 8 + Int(extra_rows) % 55)
  expect_twin_looks_the_same(number, size, (edit student) => {
    for step in steps { student.take_step(step) }
  })
}
