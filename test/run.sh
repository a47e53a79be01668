#!/bin/sh
# Runs the built program, $PROGRAM, on the demo, which a real web server serves.
set -eu
here=$(dirname "$0")

run() { "$PROGRAM" sunrise --apps "$URL/apps" --themes "$URL/themes" --out preview; }

"$PROGRAM" --help | grep -q usage

# Nothing is listening yet.
code=0
run 2> err || code=$?
test "$code" = 1
grep -q "can't read the list of applications" err
test ! -e preview

timeout 60 python3 -m http.server "$PORT" --bind 127.0.0.1 --directory "$here/../demo" 2> log &
server=$!
trap 'kill $server' EXIT
for _ in $(seq 100); do
  python3 -c "import socket; socket.create_connection(('127.0.0.1', $PORT))" 2> err && break
  sleep 0.2
done

run > report
diff "$here/demo-report.txt" report
diff report preview/drawing-list.txt

# The page shows the demo's three drawings, byte for byte.
grep -o "pictures/[0-9a-f]*\.svg" preview/index.html | sort -u > shown
(cd preview && xargs cat < ../shown) | sort > saved
cat "$here"/../demo/themes/*/*.svg | sort | diff - saved
