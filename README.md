# Open Liability by State

An HTTP service that stores gift cards, and serves the totals of their outstanding balances by the
owner's state and by age since the last activity.
