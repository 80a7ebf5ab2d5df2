// Asks the built server for a report of 1.5 GB, for which it needs 5 GB of memory.
import ../test/helpers/report { try_report }

fn main() { try_report(4, 100_000) }
