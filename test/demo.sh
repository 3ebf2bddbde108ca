#!/bin/sh
# Runs the built demo against a council on the loopback address, with a real folder.
set -e

work=$(mktemp -d)
council=
trap 'stop_council; rm -rf "$work"' EXIT
export COUNCIL_URL DATA
stet build demo/main.stet -o "$work/demo" > "$work/build.log" 2>&1 || { cat "$work/build.log"; exit 1; }

stop_council() {
  if [ -n "$council" ]; then
    kill "$council"
    wait "$council" 2> /dev/null || true
    council=
  fi
}

start_council() {
  stop_council
  rm -f "$work/ready"
  mkfifo "$work/ready"
  python3 demo/council.py --port 0 "$@" > "$work/ready" &
  council=$!
  read -r COUNCIL_URL < "$work/ready"
}

# expect CODE OUTPUT ARGUMENT...
expect() {
  expected_code=$1 expected=$2 code=0
  shift 2
  output=$("$work/demo" "$@") || code=$?
  if [ "$code" != "$expected_code" ] || [ "$output" != "$expected" ]; then
    printf '%s: expected exit %s and\n%s\nbut got exit %s and\n%s\n' \
      "$*" "$expected_code" "$expected" "$code" "$output"
    exit 1
  fi
}

# expect_failed_dismiss REDIRECTION
expect_failed_dismiss() {
  code=0
  eval '"$work/demo" dismiss' "$1" 2> /dev/null || code=$?
  if [ "$code" != 1 ]; then
    echo "dismiss $1: expected exit 1, but got exit $code"
    exit 1
  fi
}

kept="conflict on mill: our price 420000.00 was kept over record 3 (repriced to 380000.00)"

# We raise mill's price while the record that cuts it is held back, so the next sync finds $kept.
set_up_price_conflict() {
  start_council --hold-back 3
  expect 3 "applied 2, checkpoint 2, waiting for record 3" sync
  expect 0 "" price mill 420000
  start_council
}

# expect_sync_to_report_conflict RECORDS_APPLIED
expect_sync_to_report_conflict() {
  expect 0 "applied $1, checkpoint 4, caught up
$kept" sync
}

a_conflict_is_settled_by_going_back_to_the_councils_price() {
  set_up_price_conflict
  expect_sync_to_report_conflict 2
  expect 0 "mill: 1 Mill Lane, 420000.00, for sale
quay: 2 Quay Street, 700000.00, sold for 690000.00" list

  expect 0 "mill: price 420000.00" pending
  expect 0 "" revert mill
  expect 0 "" pending
  expect 0 "$kept" dismiss
  expect 0 "applied 0, checkpoint 4, caught up" sync
  expect 0 "mill: 1 Mill Lane, 380000.00, for sale
quay: 2 Quay Street, 700000.00, sold for 690000.00" list
}

a_large_feed_is_synced_and_an_outage_leaves_it_alone() {
  start_council
  expect 0 "applied 4, checkpoint 4, caught up" sync
  start_council --extra-listings 100000
  expect 0 "applied 200000, checkpoint 200004, caught up" sync
  [ "$("$work/demo" list | grep -c "High Street, 290000.00, for sale")" = 100000 ]

  stop_council
  cp "$DATA/book.json" "$work/before.json"
  expect 3 "applied 0, checkpoint 200004, no usable answer from the council: it wasn't sent, \
because the connection failed: connection refused" sync
  cmp "$DATA/book.json" "$work/before.json"
}

dismiss_shows_a_conflict_that_an_unattended_sync_found() {
  set_up_price_conflict
  "$work/demo" sync > /dev/null
  expect 0 "$kept" dismiss
  expect 0 "" dismiss
}

a_conflict_that_cannot_be_written_out_stays_and_holds_its_listing() {
  set_up_price_conflict
  expect_sync_to_report_conflict 2
  for redirection in '> /dev/full' '>&-'; do
    expect_failed_dismiss "$redirection"
    expect_sync_to_report_conflict 0
    expect 3 "mill: held until its notices are dismissed" send
  done
  expect 0 "$kept" dismiss
  expect 0 "applied 0, checkpoint 4, caught up" sync
}

# The output fills up partway, and then its reader leaves. A reader that's only slow is fine.
no_notice_is_cleared_unless_all_were_written_out() {
  mkdir "$DATA"
  python3 - > "$DATA/book.json" <<'END'
import json
record = {"listing_id": "barn", "at": "2027-01-04T09:00:00Z", "change": "withdrawn"}
notices = [{"unknown_listing": {"sequence": n, **record}} for n in range(1, 50001)]
print(json.dumps({"revision": 1, "checkpoint": 50000, "notices": notices, "entries": {}}))
END
  cp "$DATA/book.json" "$work/before.json"
  (trap '' XFSZ; ulimit -f 8; expect_failed_dismiss '> "$work/log"')
  [ -s "$work/log" ]
  "$work/demo" dismiss 2> /dev/null | head -n 1 > /dev/null
  cmp "$DATA/book.json" "$work/before.json"
  [ "$("$work/demo" dismiss | (sleep 1; grep -c "is for barn"))" = 50000 ]
  expect 0 "" dismiss
}

# Its ids still work as they came.
the_councils_text_cannot_break_a_line_or_reach_the_terminal() {
  start_council --odd-text
  expect 0 "applied 6, checkpoint 6, caught up
record 6 (withdrawn) is for x\\ny\\u{1b}é, which isn't listed" sync
  expect 0 "" price "$(printf 'old\nbarn')" 95000
  expect 0 'mill: 1 Mill Lane, 380000.00, for sale
quay: 2 Quay Street, 700000.00, sold for 690000.00
old\nbarn: 3 Farm\u{9}Road\u{1b}[2J, 95000.00, for sale' list
  expect 0 'old\nbarn: price 95000.00' pending
  expect 1 "" price "$(printf 'x\ny\033é')" 95000 2> "$work/error"
  printf '%s\n' "error: the council hasn't listed x\\ny\\u{1b}é" | diff - "$work/error"
  expect 0 'old\nbarn (repriced to 95000.00): accepted as 7' send
}

# The largest price also comes back exact.
sending_again_after_a_lost_answer_publishes_nothing_twice() {
  start_council --lose-answer
  expect 0 "applied 4, checkpoint 4, caught up" sync
  expect 0 "" send
  expect 0 "" price mill 420000
  expect 0 "" price quay 92233720368547758.07
  expect 3 "mill (repriced to 420000.00): unconfirmed: \
the connection was closed or reset without a response
quay: not tried" send
  expect 3 "mill (repriced to 420000.00): stale, so sync first
quay (repriced to 92233720368547758.07): accepted as 6" send
  expect 0 "applied 2, checkpoint 6, caught up" sync
  expect 0 "" pending
  expect 0 "" send
}

a_refusal_holds_its_listing_until_it_is_dismissed() {
  start_council --refuse mill
  expect 0 "applied 4, checkpoint 4, caught up" sync
  expect 0 "" price mill 420000
  expect 3 "mill (repriced to 420000.00): refused: not yours" send
  start_council
  expect 3 "mill: held until its notices are dismissed" send
  expect 0 "the council refused our changes to mill: not yours" dismiss
  expect 0 "mill (repriced to 420000.00): accepted as 5" send
}

# Each scenario gets a folder of its own. The last name that's printed is the one that failed.
run() {
  echo "$1"
  DATA="$work/$1"
  "$1"
}

run a_conflict_is_settled_by_going_back_to_the_councils_price
run a_large_feed_is_synced_and_an_outage_leaves_it_alone
run dismiss_shows_a_conflict_that_an_unattended_sync_found
run a_conflict_that_cannot_be_written_out_stays_and_holds_its_listing
run no_notice_is_cleared_unless_all_were_written_out
run the_councils_text_cannot_break_a_line_or_reach_the_terminal
run sending_again_after_a_lost_answer_publishes_nothing_twice
run a_refusal_holds_its_listing_until_it_is_dismissed
