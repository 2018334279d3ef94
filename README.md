# unsent
A message guard that folds the sender, the receiver and the cycle number into two CRCs without
sending them, and works out from a mismatch what went wrong.
