import ./cases { Case }
import ./model

fn call(parent: Size?, is_wrong: Bool) -> Call {
  Call { request: :units_to_pay(1), result: if is_wrong { 2 } else { 1 }, right_result: 1, parent }
}

test "a wrong call is guilty unless a call that it made was wrong" {
  calls = [call(none, true), call(0, false), call(0, true), call(2, false)]
  expect judge(calls, 0) == :misled(2) and judge(calls, 1) == :innocent
  expect judge(calls, 2) == :guilty and judge(calls, 3) == :innocent
}

test "a right call is innocent even if a call that it made was wrong" {
  calls = [call(none, false), call(0, true)]
  expect judge(calls, 0) == :innocent and judge(calls, 1) == :guilty
}

test "in every case, the guilty calls are the swapped routine's wrong ones, and there is one" {
  set_time_limit(120s)
  for number in 1..=cases.case_count {
    case = Case.numbered(number)
    gone_wrong = tree.positions(case.calls, made => {
      made.request.routine() == case.fault.routine
        and made.result != model.right_result(made.request)
    })

    expect guilty_calls(case.calls) == gone_wrong and not gone_wrong.is_empty()
  }
}
