import ./fixtures { autumn_account, bounced, minute, paid }

test "an installment is overdue from the day after it's due" {
  unpaid = autumn_account([])
  expect unpaid.overdue(minute("09-01T23:59")) == 0
  expect unpaid.overdue(minute("09-02T00:00")) == 100
  expect unpaid.overdue(minute("12-01T00:00")) == 300
}

test "partial payments add up, and the excess goes to the next installment" {
  account = autumn_account([paid(70.50, "09-05T10:00"), paid(60, "08-20T10:00")])
  expect account.overdue(minute("09-05T09:59")) == 40
  expect account.overdue(minute("09-05T10:00")) == -30.50
  expect account.overdue(minute("10-02T00:00")) == 69.50
}

test "the books show a check until the day that it's returned" {
  account = autumn_account([bounced(100, "09-01T10:00", "09-08")], each(ReturnedChecks.all))
  expect account.overdue(minute("09-07T23:59")) == 0
  expect account.overdue(minute("09-08T00:00")) == 100
}

test "the insurer's rule says whether a returned check ever counted" {
  rule = each(ReturnedChecks.all)
  account = autumn_account([bounced(100, "09-05T10:00", "09-08")], rule)
  counted = rule is :need_new_notice
  expect account.is_caught_up(minute("09-05T10:00")) == counted
  expect not account.is_caught_up(minute("09-08T00:00"))
  expect account.paid_between(minute("09-03T00:00"), minute("09-07T23:59"))
    == if counted { 100 } else { 0 }
  expect account.paid_between(minute("09-03T00:00"), minute(each("09-08T00:00", "09-13T00:00")))
    == 0
}

test "the first payment that's enough is found in an unsorted list" {
  account =
    autumn_account([paid(5, "09-09T10:00"), paid(50, "09-07T10:00"), paid(50, "09-05T10:00")])
  expect account.first_receipt(at => account.is_caught_up(at)) == minute("09-07T10:00")
  expect account.first_receipt(_ => false) is none
}
