// The state of the interface, and what the student can do to it.
import ./cases { Case, CaseNumber }

pub data App { number: CaseNumber, case: Case, selected: Size = 0 }

pub fn App.new(number: CaseNumber) -> App { App { number, case: Case.numbered(number) } }
