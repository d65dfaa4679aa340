# What the shell scripts share. This has no #! line, so it isn't run as a script itself.

from="--from 127.0.0.1:$PORT"

# Serves maps/ until the script ends, or for at most this many seconds.
start_server() {
  timeout "$1" "$PROGRAM" serve --listen "127.0.0.1:$PORT" --root maps > listening 2> server.log &
  server=$!
  trap 'kill $server' EXIT
  until test -s listening; do kill -0 $server; sleep 0.1; done
}

# Takes a name in maps/ and any options, and expects an exact copy. What it prints is left in `log`.
fetch() {
  echo "fetch $*"
  "$PROGRAM" fetch "$@" $from --out copy > log
  cat log
  tail -n 1 log | grep -q '^saved '
  cmp copy "maps/$1"
  rm copy
}

# Takes "blocks" or "slices", and prints how many the last fetch was sent.
count_sent() {
  sed -n 's/^saved .* bytes: \([0-9]*\) '"$1"'.*/\1/p' log
}

# Expects a number on standard input, from the first expression to the second.
is_between() {
  awk "\$1 >= $1 && \$1 <= $2 { ok = 1 } END { exit !ok }"
}

# Expects that a line of the log, such as 1 or $, has a period within 1% of this many ms.
has_period() {
  sed -n -e "$1s/.* in every \([0-9.]*\)ms$/\1/p" -e "$1s/.* in every \([0-9.]*\)s$/\1e3/p" log |
    is_between "$2 * 0.99" "$2 * 1.01"
}

# Takes a name, a rotor's period in ms and its other options, and expects to end on that period.
fetch_and_find() {
  name=$1 period=$2
  shift 2
  fetch "$name" --period "${period}ms" "$@"
  has_period '$' "$period"
}
