policies[0].notices[0].amount
must be more than zero
