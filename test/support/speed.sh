# What the scripts test/speed_*.sh share. They run full-sized requests through the built program,
# $PROGRAM, which takes a second or two for an ordinary batch.
set -eu

support=$(dirname "$0")/support

# plan SECONDS AWK_CODE [AWK_FUNCTIONS] plans the request that the code writes with request.awk, in
# that much processor time. The plan's lines go to the file `out`.
plan() {
  printf 'BEGIN {%s\n end_request() }\n%s\n' "$2" "${3-}" > code.awk
  awk -v support="$support" -f "$support/request.awk" -f code.awk > in
  (ulimit -t "$1"; exec "$PROGRAM" in > out) || { echo "no plan in $1 s: exit code $?"; exit 1; }
}

# expect_count COUNT PATTERN checks how many of the plan's lines match.
expect_count() {
  found=$(grep -c -- "$2" out || true)
  [ "$found" = "$1" ] || { echo "expected $1 lines with '$2', but got $found"; exit 1; }
}
