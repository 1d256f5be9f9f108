#!/bin/bash
# Runs the built server with the longest line of the largest herds, kills it, and repeats every fill.
# Then it does the same with bookings, and last fills the line with riders and the largest herds.
# The test runner sets PROGRAM and PORT.
set -e
trap 'kill "$pid" 2> /dev/null || true' EXIT

start_server() {
  : > output
  "$PROGRAM" --listen "127.0.0.1:$PORT" --speed "$1" > output &
  pid=$!
  for _ in $(seq 200); do
    grep -q listening output && break
    sleep 0.1
  done
  exec 3<> "/dev/udp/127.0.0.1/$PORT"
}

# This also renews the 500 messages that an address may send at once.
crash_and_restart() {
  kill -9 "$pid"
  wait "$pid" 2> /dev/null || true
  start_server 1
}

# Sends the message $1, and exits with an error unless the reply matches the pattern $2.
expect_reply() {
  echo "$1" >&3
  reply=$(timeout 20 head -n 1 <&3) || reply='no reply'
  [[ $reply == $2 ]] || { echo "$1 gave: $reply"; exit 1; }
}

names=$(seq -f 'herd-%027g' 200)
last=${names##*$'\n'}

start_server 1440
for name in $names; do
  expect_reply "HERD $name #1 4000 sheep" "OK $name #1 need 20000L, ordered 0L*"
  expect_reply "FILL $name #2 10000" "OK $name #2 need 20000L, ordered 10000L*"
done
expect_reply 'HERD late #1 1 goat' 'NO late #1 too many herds*'
expect_reply 'WATER in 48h' 'OK * 0L to spare*'

code=0
timeout 20 "$PROGRAM" --listen "127.0.0.1:$((PORT + 1))" || code=$?
[ $code = 3 ] || { echo "a second server on the same data exited with $code"; exit 1; }

crash_and_restart
for name in $names; do
  expect_reply "FILL $name #2 10000" "SEEN $name #2 need 20000L, ordered 10000L*"
done
expect_reply "WHEN $last" "OK $last need 20000L, ordered 10000L, drunk 0L*"
expect_reply "LEAVE $last #3" "OK $last #3 not in line"
expect_reply 'STATUS' 'OK * sun *'

for name in $names; do
  [ "$name" = "$last" ] || expect_reply "LEAVE $name #3" "OK $name #3 not in line"
done

crash_and_restart
for name in $names; do
  expect_reply 'ASK 4000 sheep in 48h' 'OK need 20000L, *'
  expect_reply "BOOK $name #4 4000 sheep in 24h" "OK $name #4 booked, need 20000L, ordered 20000L*"
done
expect_reply 'BOOK late #2 1 goat' 'NO late #2 too many herds*'
expect_reply 'ASK 1 goat' 'NO too many herds are in line'

crash_and_restart
for name in $names; do
  expect_reply "BOOK $name #4 4000 sheep in 24h" "SEEN $name #4 booked, need 20000L, ordered 20000L*"
done
expect_reply "LEAVE $last #0" "NO $last #0 that number is older than your herd*"
expect_reply 'STATUS' 'OK *, held 4120L'
expect_reply 'WATER in 48h' 'OK * 0L to spare*'

for name in $names; do
  expect_reply "LEAVE $name #5" "OK $name #5 not in line"
done

# None of these has ordered, and there are bookings among them, so each reply tries every forecast.
crash_and_restart
for i in $(seq 199); do
  case $i in
    5 | 190) expect_reply "BOOK mixed-$i #1 1 goat in 48h" "OK mixed-$i #1 booked, need 4L*" ;;
    *0) expect_reply "HERD mixed-$i #1 20 sheep in 48h" "OK mixed-$i #1 need 100L*" ;;
    *) expect_reply "HERD mixed-$i #1 4000 sheep" "OK mixed-$i #1 need 20000L*" ;;
  esac
done
expect_reply 'WHEN mixed-100' 'OK mixed-100 need 100L, ordered 0L*'
expect_reply 'WHEN mixed-199' 'OK mixed-199 need 20000L, ordered 0L*, order before *'
expect_reply 'ASK 20 sheep in 48h' 'OK need 100L, *'

kill "$pid"
wait "$pid" || { echo "it didn't exit cleanly on SIGTERM"; exit 1; }
