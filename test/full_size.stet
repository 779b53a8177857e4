// Runs the benchmark's most lopsided load at full size. It panics if a record comes back wrong.

import ../bench/main as bench

fn main() { bench.run(bench.loads[3]) }
