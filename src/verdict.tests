import ./cases { Case }
import ./helpers { made_up_call }
import ./models/plain_checkout

test "a wrong call is guilty unless a call that it made was wrong" {
  calls = [
    made_up_call(none, true),
    made_up_call(0, false),
    made_up_call(0, true),
    made_up_call(2, false),
  ]
  expect judge(calls, 0) == :misled(2) and judge(calls, 1) == :innocent
  expect judge(calls, 2) == :guilty and judge(calls, 3) == :innocent
}

test "a right call is innocent even if a call that it made was wrong" {
  calls = [made_up_call(none, false), made_up_call(0, true)]
  expect judge(calls, 0) == :innocent and judge(calls, 1) == :guilty
}

test "in every case, the guilty calls are the swapped routine's wrong ones, and there is one" {
  set_time_limit(120s)
  for number in 1..=cases.case_count {
    case = Case.numbered(number)
    gone_wrong = tree.positions(case.calls, made => {
      made.request.routine() == case.fault.routine
        and made.result != plain_checkout.right_result(made.request)
    })

    expect guilty_calls(case.calls) == gone_wrong and not gone_wrong.is_empty()
  }
}
