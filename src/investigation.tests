import ./cases

test "in every case, opening just what halving opened ties, in either order" {
  set_time_limit(120s)
  for number in 1..=cases.case_count {
    case = Case.numbered(number)
    solution = halving.solve(case.calls)
    for openings in [solution.openings, solution.openings.reversed()] {
      var work = Investigation.new(case)
      for opening in openings { work.open(opening.at) }
      work.accuse(solution.accused)
      expect work.outcome?.standing == :tied
    }
  }
}
