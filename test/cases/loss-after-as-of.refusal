HO-2
