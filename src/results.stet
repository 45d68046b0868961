// How a call's result is written and colored, wherever it's shown.
part of view

// Returns none if the call is closed.
fn shown_result(work: Investigation, at: Size) -> Text? {
  sight = try work.look(at)
  result_text(sight)
}

fn result_text(sight: Sight) -> Text { in_its_unit(sight, sight.result) }

// Returns what the call should have returned, if she has been told that it was wrong.
fn correction(sight: Sight) -> Text? {
  :wrong(should_be) = sight.correctness() else return none
  in_its_unit(sight, should_be)
}

fn in_its_unit(sight: Sight, number: Int) -> Text {
  wording.value(number, sight.request.routine().unit)
}

fn result_style(work: Investigation, at: Size) -> Style {
  sight = work.look(at) else return faint
  correctness_style(sight.correctness())
}

table correctness_style(correctness: Correctness) -> Style {
  :unknown  => strong
  :right    => good
  :wrong(_) => bad
}

table correctness_word(correctness: Correctness) -> Str {
  :unknown  => "?"
  :right    => "right"
  :wrong(_) => "wrong"
}
