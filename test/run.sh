#!/bin/bash
# Runs the built server on real sockets, and checks that what it confirmed survives a kill.
# The test runner sets PROGRAM and PORT.
set -e
trap 'kill "$server" 2> /dev/null || true' EXIT
export REPORT_KEY=the-key-of-the-agents TEAM_TOKENS=ann:the-token-of-the-team

# Starts the server with any options given, and signs in to it on file descriptor 3.
start_server() {
  rm -f output
  "$PROGRAM" --listen "127.0.0.1:$PORT" --reports "127.0.0.1:$PORT" --tolerance 2.5 "$@" > output &
  server=$!
  for _ in $(seq 300); do
    grep -qs listening output && break
    sleep 0.1
  done
  exec 3<> "/dev/tcp/127.0.0.1/$PORT"
  expect_reply 'AUTH the-token-of-the-team' OK
}

# Sends the command $1, and fails unless the other arguments are the lines of its reply.
expect_reply() {
  echo "$1" >&3
  for expected in "${@:2}"; do
    read -r -t 20 line <&3 || line='no reply'
    [ "$line" = "$expected" ] || { echo "$1: expected '$expected', got '$line'"; exit 1; }
  done
}

# Reports that $2 of the last minute's 1,000 probes arrived, for the pair $1.
report() {
  message="REPORT $1 $(date -ud '1 minute ago' +%FT%TZ) $(date -u +%FT%TZ) 1000 $2"
  signature=$(printf %s "$message" | openssl dgst -sha256 -hmac "$REPORT_KEY" -r | cut -c1-64)
  exec 4<> "/dev/udp/127.0.0.1/$PORT"
  echo "$message $signature" >&4
  reply=$(timeout 20 head -n 1 <&4)
  [[ $reply == "OK $1 "* ]] || { echo "$message: got '$reply'"; exit 1; }
}

# Fails unless the server refuses to start with the variable $1, and any options after it.
expect_bad_setting() {
  code=0
  timeout 20 env "$1" "$PROGRAM" --listen 127.0.0.1:0 --reports 127.0.0.1:0 "${@:2}" \
    2> /dev/null || code=$?
  [ $code = 2 ] || { echo "with $*, the server exited with $code"; exit 1; }
}

expect_bad_setting REPORT_KEY=
expect_bad_setting REPORT_KEY=short
expect_bad_setting TEAM_TOKENS=
expect_bad_setting READER_TOKENS=bo:the-token-of-the-team
for option in '--margin 6' '--margin 1.5' '--margin -1' '--recent 0' '--recent 61' '--recent 1.5'; do
  expect_bad_setting "REPORT_KEY=$REPORT_KEY" $option
done

start_server
expect_reply 'ROUTE nyc lon 2020-01-01T00:00:00Z a b' OK
expect_reply 'ROUTE nyc par 2020-01-01T00:00:00Z a c' OK
report 'nyc lon' 974
report 'nyc par' 975
expect_reply DIAGNOSE 'OK 3' 'inconclusive nyc lon lost=26/1000 too_close' 'uncleared a,b,c' \
  'measure nyc lon explore'

kill -9 "$server"
wait "$server" 2> /dev/null || true
start_server --margin 0 --recent 60
expect_reply 'ROUTES nyc lon' 'OK 1' 'route 2020-01-01T00:00:00.000Z a b'
expect_reply DIAGNOSE 'OK 4' 'suspect b paths=1' 'trend b lost=26/1000 ongoing' \
  'lossy nyc lon lost=26/1000 a,b' 'healthy a,c'

kill "$server"
wait "$server" || { echo "the server didn't exit cleanly on SIGTERM"; exit 1; }
