orders[1]
grace_through
