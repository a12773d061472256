# Follow the Damp

A weeklong detective game for leak assessors, as an HTTP service. Build it with `stet build`, and
run `tmp/main`.
