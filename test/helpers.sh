# Helpers for the scripts that compare a query's rows with the file `expected`. A script may set
# `time_limit` to the most seconds that each query can take.

# Runs the query under the name q.
expect_rows_and_keep() {
  [ -s expected ] || { echo "no rows are expected: $1"; exit 1; }
  timeout "${time_limit:-0}" "$PROGRAM" store run q "$1" 2> bill | tail -n +2 |
    cmp - expected || { echo "too slow, or the wrong rows: $1"; exit 1; }
}

# Also forgets the query, so that the next one can have its name.
expect_rows() {
  expect_rows_and_keep "$1"
  "$PROGRAM" store forget q
}
