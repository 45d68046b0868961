// The state of the interface, and what the student can do to it.
import ./cases { Case, CaseNumber }
import ./investigation { Investigation }

pub type Dialog = accusation | report

pub data App { number: CaseNumber, work: Investigation, selected: Size = 0, dialog: Dialog? = none }

pub fn App.new(number: CaseNumber) -> App {
  App { number, work: Investigation.new(Case.numbered(number)) }
}

pub fn App.go_to_caller(edit self) {
  if @work.parent(@selected) is some(caller) { @selected = caller }
}

pub fn App.go_to_first_call_made(edit self) {
  if @work.calls_made_by(@selected).first() is some(made) { @selected = made }
}

pub fn App.accuse(edit self) {
  @work.accuse(@selected)
  @dialog = :report
}

// Closes the report, and goes to the call that she convicted, or else to the first guilty one.
pub fn App.review(edit self) {
  outcome = @work.outcome else panic("the report follows an accusation")
  @selected = if outcome.verdict is :guilty { outcome.accused } else { outcome.guilty_calls[0] }
  @dialog = none
}

pub fn App.next_case(edit self) { self = App.new(@number % cases.case_count + 1) }
