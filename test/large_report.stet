// Asks the built server for a report of nearly 200 MB.
import ./helpers/report { try_report }

fn main() { try_report(1, 50_000) }
