policy HO-1042: it's listed twice
overlap
