#!/bin/bash
# Runs the built server on real sockets, and checks that what it confirmed survives a kill.
# The test runner sets PROGRAM and PORT.
set -e
trap 'kill "$server" 2> /dev/null || true' EXIT
export REPORT_KEY=the-key-of-the-agents TEAM_TOKENS=ann:the-token-of-the-team

# Starts the server, and signs in to it on file descriptor 3.
start_server() {
  rm -f output
  "$PROGRAM" --listen "127.0.0.1:$PORT" --reports "127.0.0.1:$PORT" > output &
  server=$!
  for _ in $(seq 300); do
    grep -qs listening output && break
    sleep 0.1
  done
  exec 3<> "/dev/tcp/127.0.0.1/$PORT"
  expect_reply 'AUTH the-token-of-the-team' OK
}

# Sends the command $1, and fails unless the other arguments are the lines of its reply.
expect_reply() {
  echo "$1" >&3
  for expected in "${@:2}"; do
    read -r -t 20 line <&3 || line='no reply'
    [ "$line" = "$expected" ] || { echo "$1: expected '$expected', got '$line'"; exit 1; }
  done
}

start_server
expect_reply 'ROUTE nyc lon 2020-01-01T00:00:00Z a b' OK

kill -9 "$server"
wait "$server" 2> /dev/null || true
start_server
expect_reply 'ROUTES nyc lon' 'OK 1' 'route 2020-01-01T00:00:00.000Z a b'

kill "$server"
wait "$server" || { echo "the server didn't exit cleanly on SIGTERM"; exit 1; }
