# What the shell scripts share. They all need curl, so sourcing this skips a script without it.

skip() {
  echo "$1" > "$SKIP_FILE"
  exit 0
}

curl --version 2>/dev/null | grep -qw tftp || skip "this needs a curl that speaks TFTP"

url="tftp://127.0.0.1:$PORT"
trap 'kill $server 2>/dev/null || true' EXIT

# Runs a command until it succeeds, for up to ten seconds.
wait_until() {
  for _ in $(seq 100); do
    if "$@"; then return; fi
    sleep 0.1
  done
  echo "gave up on: $*"
  exit 1
}

# Takes an exit code, and a command that has to end with it.
exits_with() {
  expected=$1
  shift
  code=0
  "$@" || code=$?
  [ "$code" -eq "$expected" ] || { echo "$*: exited with $code, not $expected"; exit 1; }
}

# Takes the folder, and any further options. The server's log goes to the file `log`.
start_server() {
  folder=$1
  shift
  : > output
  "$PROGRAM" --listen "127.0.0.1:$PORT" --folder "$folder" "$@" > output 2> log &
  server=$!
  wait_until grep -q listening output
}

# The server has to exit with 0, and leave no draft.
stop_server() {
  kill $server
  wait $server
  [ -z "$(ls -A "$folder/.incoming")" ]
}

expect_second_server_kept_out() {
  exits_with 1 "$PROGRAM" --listen "127.0.0.1:$((PORT + 1))" --folder "$folder" 2> second
  grep -q "another server" second
}

# Takes a file, and the name to send it as. An empty name stands for the file's own.
upload() { curl --silent --max-time 100 --upload-file "$1" "$url/$2"; }

# Takes a line of text, and the name to send it as.
upload_text() { echo "$1" | upload - "$2"; }
