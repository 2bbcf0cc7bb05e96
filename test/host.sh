#!/bin/sh
# Adds the package to a new program, with only the grants that README.md gives. The program has to
# build if it finishes its Pending on every path, and not if it forgets one.
set -e

package=$PWD
work=$(mktemp -d)
trap 'rm -rf "$work"' EXIT
cd "$work"
mkdir src
cp "$package/package.stet" .

write_main() {
  cat > src/main.stet <<END
import campus/bandwidth { Request }
import grants
import web

fn ring(is_answered: Bool) {
  pending = bandwidth.reserve(Request { name: "chat", from: "ann", to: "bo", kbps: 64 })
  if is_answered { _ = pending.confirm() } else { $1 }
}

fn main() {
  api = web.Client { site: web.site("http://127.0.0.1:1") }
  with bandwidth.Network = bandwidth.new_network(), grants.Site = grants.allow(api, []) {
    ring(Env.args().is_empty())
  }
}
END
}

echo 'fn main() {}' > src/main.stet
stet add "$package" campus/bandwidth
echo "  may use Clock, grants.Site, tasks" >> package.stet

write_main 'pending.release()'
stet build -o host

# The grant allows no request, so the call is refused before anything is sent.
if ./host 2> log; then exit 1; fi
grep "the link-status service couldn't be asked" log

write_main 'Console.print("no answer")'
if stet build -o host > log 2>&1; then exit 1; fi
grep "not-finished" log
