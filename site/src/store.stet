// The ledger that the page shows.
import ./calendar
import ./example { example_ledger }

pub var ledger = example_ledger(calendar.local_date())
