rules.waits_for_monday
