// The state of the interface, and what the student can do to it.
import ./cases { Case, CaseNumber }
import ./investigation { Investigation }

pub data App { number: CaseNumber, work: Investigation, selected: Size = 0 }

pub fn App.new(number: CaseNumber) -> App {
  App { number, work: Investigation.new(Case.numbered(number)) }
}

pub fn App.go_to_caller(edit self) {
  if @work.parent(@selected) is some(caller) { @selected = caller }
}

pub fn App.go_to_first_call_made(edit self) {
  if @work.calls_made_by(@selected).first() is some(made) { @selected = made }
}
