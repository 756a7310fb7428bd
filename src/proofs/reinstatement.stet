// How the clock for reinstating moves.
part of reinstatement

// A shorter stretch of time has no more minutes that count.
proof fn less_time_runs_no_longer(
  from: Int,
  until: Int,
  later_from: Int,
  sooner_until: Int,
  address: Address,
  orders: [Order],
) {
  require from <= later_from, sooner_until <= until
  decreases until - from

  claim minutes_run(later_from, sooner_until, address, orders)
    <= minutes_run(from, until, address, orders)

  if from < until {
    less_time_runs_no_longer(
      from,
      until - 1,
      later_from,
      min(sooner_until, until - 1),
      address,
      orders,
    )
  }
}

proof fn clock_runs(from: Int, start: Int, end: Int, address: Address, orders: [Order]) {
  require from <= start <= end
  require every minute in start..end { not is_stopped(minute, address, orders) }
  decreases end - start

  claim minutes_run(from, end, address, orders)
    == minutes_run(from, start, address, orders) + end - start

  if start < end { clock_runs(from, start, end - 1, address, orders) }
}

proof fn clock_stands(from: Int, start: Int, end: Int, address: Address, orders: [Order]) {
  require from <= start <= end
  require every minute in start..end { is_stopped(minute, address, orders) }
  decreases end - start

  claim minutes_run(from, end, address, orders) == minutes_run(from, start, address, orders)

  if start < end { clock_stands(from, start, end - 1, address, orders) }
}
