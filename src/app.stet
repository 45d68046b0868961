// The state of the interface, and what the student can do to it.
import ./cases { Case, CaseNumber }
import ./debrief
import ./investigation { Investigation, Uses }
import ./marks { Mark, Marks }

pub type Dialog = accusation | verdict | debrief | search | rule_book | help

// What she has typed in the search box, and the result that she has chosen.
pub data Search { text: Text = "", row: Size = 0 }

// The row that she has chosen in the debrief, and the dialog that she opened it from, if any.
pub data DebriefPlace { row: Size = 0, came_from: Dialog? = none }

pub data App {
  number: CaseNumber,
  work: Investigation,
  marks: Marks = Marks.new(),
  selected: Size = 0,
  dialog: Dialog? = none,
  is_asked_to_quit: Bool = false,  // The question covers any dialog, which stays open under it.
  search: Search = Search {},
  debrief_place: DebriefPlace = DebriefPlace {},
}

pub fn App.new(number: CaseNumber) -> App {
  App { number, work: Investigation.new(Case.numbered(number)) }
}

pub fn App.go_to_caller(edit self) {
  if @work.parent(@selected) is some(caller) { @selected = caller }
}

pub fn App.go_to_first_call_made(edit self) {
  if @work.calls_made_by(@selected).first() is some(made) { @selected = made }
}

// She can't judge a result that she hasn't seen.
pub fn App.mark(edit self, mark: Mark) {
  // Marking an unmarked call never raises the number of suspects.
  claim if (old @marks).get(@selected) is none
      and (old self).suspects() returns before
      and @suspects() returns after {
    after.total <= before.total
  } by {
    if @marks != old @marks {
      marks.one_more_adds_no_suspects(@work.parents(), old @marks, @marks)
    }
  }

  if @work.look(@selected) is not none { @marks.toggle(@selected, mark) }
}

spec fn App.has_true_marks(self) -> Bool {
  every at: Size {
    if @marks.get(at) is some(mark) { (mark is :wrong) == @work.is_wrong(at) }
  }
}

// The calls that are left to search.
pub data Suspects { total: Int, at_or_under: List<Int> }

pub fn App.suspects(self) -> Suspects {
  // If her marks are true, at least one suspect is guilty.
  claim if @has_true_marks() {
    any at in 0..result.at_or_under.size { result.at_or_under[at] > 0 and @work.is_guilty(at) }
  }

  counts = @work.suspect_counts(@marks.findings(@work.parents()))
  Suspects { total: counts.count(count => count > 0), at_or_under: counts }
}

// Goes forward or back through the uses of the selected function, and around at the ends.
pub fn App.step_through_uses(edit self, step: Int) {
  Uses { calls, place } = @work.uses(@selected)
  @selected = calls[(place + step).floor_mod(calls.size)]
}

pub fn App.start_search(edit self) {
  @search = Search { row: @work.uses(@selected).place }
  @dialog = :search
}

// With nothing typed, it finds the uses of the selected function.
pub fn App.search_results(self) -> List<Size> {
  name = @search.text.trim().lower_ascii().replace(" ", "_")
  if name.is_empty() { @work.uses(@selected).calls } else { @work.calls_named(name) }
}

pub fn App.go_to(edit self, at: Size) { (@selected, @dialog) = (at, none) }

pub fn App.accuse(edit self) {
  // The call that's judged is the one that she chose, whatever she has marked.
  claim @work.outcome is some(reached) and reached.accused == old @selected
  claim @work.openings == old @work.openings and @work.hints == old @work.hints

  @work.accuse(@selected)
  @dialog = :verdict
}

// Closes the verdict, and goes to the call that she convicted, or else to the one that halving
// found. Another guilty call's error may never have reached the total.
pub fn App.close_verdict(edit self) {
  claim @work.outcome is some(reached)
    and @selected
      == if @work.is_guilty(reached.accused) { reached.accused } else { reached.halving.accused }

  // She's never sent to a call that isn't guilty.
  claim @work.is_guilty(@selected)
  claim @work == old @work

  outcome = @work.outcome else panic("the verdict follows an accusation")
  @go_to(if outcome.verdict is :guilty { outcome.accused } else { outcome.halving.accused })
}

pub fn App.debrief_rows(self) -> List<debrief.Row> { debrief.rows(@work, @marks) }

pub fn App.start_debrief(edit self) {
  // Looking is free.
  claim @work == old @work and @marks == old @marks and @selected == old @selected

  start = if @work.outcome is none {
    Size.of(@work.openings.size - 1)
  } else {
    @debrief_rows().find_where(row => row.has_mistaken_mark())
  }

  @debrief_place = DebriefPlace { row: start else 0, came_from: @dialog }
  @dialog = :debrief
}

pub fn App.has_work_to_lose(self) -> Bool {
  not @work.openings.is_empty() and @work.outcome is none
}

pub fn App.next_case(edit self) { self = App.new(@number % cases.case_count + 1) }
