// Works out what a notice asks for, and when it's paid.
part of notices

// `demanded` is what was overdue at 00:00 on the mailing day, so it already allows for a payment in
// that minute. A printed amount doesn't.
fn remainder(notice: Notice, demanded: Usd, account: Account, at: Minute) -> Usd {
  mailed = Minute.start_of(notice.mailed)
  of_demanded = demanded - account.paid_between(mailed + 1, at)
  printed = notice.amount else return of_demanded
  min(of_demanded, printed - account.paid_between(mailed, at))
}
