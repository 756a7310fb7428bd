// Works out what a notice asks for, and when it's paid.
part of notices

fn compute_asked_for(notice: Notice, account: Account) -> Usd {
  account.overdue(Minute.start_of(notice.mailed))
}

// A payment at 00:00 has already come off what the notice asks for, but not off what it prints.
fn compute_asked_counts_from(notice: Notice) -> Minute { Minute.start_of(notice.mailed) + 1 }
fn compute_printed_counts_from(notice: Notice) -> Minute { Minute.start_of(notice.mailed) }

fn compute_left_to_pay(notice: Notice, asked_amount: Usd, account: Account, at: Minute) -> Usd {
  of_asked = asked_amount - account.paid_between(compute_asked_counts_from(notice), at)
  printed = notice.amount else return of_asked
  min(of_asked, printed - account.paid_between(compute_printed_counts_from(notice), at))
}

// Returns the minute in which the notice was paid, if that was by its deadline.
fn find_payment(notice: Notice, asked_amount: Usd, account: Account, deadline: Minute) -> Minute? {
  account.first_receipt(
    at => at <= deadline and compute_left_to_pay(notice, asked_amount, account, at) <= 0
  )
}
