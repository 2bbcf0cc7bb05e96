#!/bin/sh
# Runs the demo against a real HTTP server, which fails in the middle of the calls.
set -e

work=$(mktemp -d)
server=
trap 'kill $server 2>/dev/null || true; rm -rf "$work"' EXIT
stet build demo/main.stet -o "$work/demo"

# Waits until a file ($2) has some text ($1) on one line, or on as many as $3.
wait_for() {
  for _ in $(seq 300); do
    if [ "$(grep -c "$1" "$2")" -ge "${3:-1}" ]; then return; fi
    sleep 0.1
  done
  echo "never saw '$1' in:" && cat "$2" && exit 1
}

# Starts the service and the demo, runs the given command once the calls are up, and compares the
# rest of the demo's output with standard input.
scenario() {
  cat > "$work/expected"
  : > "$work/log"
  : > "$work/out"
  cp demo/service/* "$work"
  timeout 100 python3 -u -m http.server 0 -b 127.0.0.1 -d "$work" > "$work/log" 2>&1 &
  server=$!
  wait_for Serving "$work/log"
  port=$(sed -n 's/.* port \([0-9]*\) .*/\1/p' "$work/log")

  LINK_STATUS_URL=http://127.0.0.1:$port timeout 60 "$work/demo" > "$work/out" &
  demo=$!
  wait_for watching "$work/out"
  "$1"
  wait $demo
  stop_service

  cat - "$work/expected" <<'END' | diff - "$work/out"
admitted lecture
admitted seminar
refused tutorial (library to dorms, 2000 kbps): link core-dorms has 500 kbps of headroom
admitted voice
admitted security
dropped seminar (library to dorms, 2000 kbps): bumped from link core-dorms by security (library to dorms, 1000 kbps, emergency priority)
ended lecture
  library-core: 8936 of 10000 kbps free
  core-dorms: 3436 of 4500 kbps free
watching 2 calls
END
}

stop_service() {
  kill $server 2>/dev/null || true
  wait $server 2>/dev/null || true
}

take_link_down() {
  sed '/core-dorms/s/true/false/' demo/service/links > "$work/next"
  mv "$work/next" "$work/links"
}

# The demo has to have seen the list of links once, or it wouldn't show the gym's.
stop_service_after_a_refresh() {
  wait_for "GET /links" "$work/log" 2
  stop_service
}

# The server still accepts each request, but waits forever to open the pipe.
hang_service_after_a_refresh() {
  wait_for "GET /links" "$work/log" 2
  mkfifo "$work/next"
  mv "$work/next" "$work/links"
}

scenario take_link_down <<'END'
dropped voice (library to dorms, 64 kbps): link core-dorms is down
dropped security (library to dorms, 1000 kbps, emergency priority): link core-dorms is down
  library-core: 10000 of 10000 kbps free
  core-dorms: down
  core-gym: 1000 of 1000 kbps free
END

# Runs a scenario ($1) in which the service stops answering, in the way that $2 describes.
service_is_lost() {
  scenario "$1" <<END
dropped voice (library to dorms, 64 kbps): the link-status service didn't answer: $2
dropped security (library to dorms, 1000 kbps, emergency priority): the link-status service didn't answer: $2
  library-core: 10000 of 10000 kbps free
  core-dorms: 4500 of 4500 kbps free
  core-gym: 1000 of 1000 kbps free
END
}

service_is_lost stop_service_after_a_refresh \
  "not sent, because the connection failed: connection refused"
service_is_lost hang_service_after_a_refresh "no response in time"
