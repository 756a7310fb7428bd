paymnets
