// Works out what a notice asks for, and when it's paid.
part of notices

fn compute_asked_for(notice: Notice, account: Account) -> Usd {
  account.overdue(Minute.start_of(notice.mailed))
}

// `asked_amount` is what was overdue at 00:00 on the mailing day, so it already allows for a
// payment in that minute. A printed amount doesn't.
fn compute_left_to_pay(notice: Notice, asked_amount: Usd, account: Account, at: Minute) -> Usd {
  mailed = Minute.start_of(notice.mailed)
  of_asked = asked_amount - account.paid_between(mailed + 1, at)
  printed = notice.amount else return of_asked
  min(of_asked, printed - account.paid_between(mailed, at))
}
