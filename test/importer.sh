#!/bin/sh
# Adds the package to a new program that must never panic or loop forever, and has Stet prove that.
# The package's own proofs can pass while an importer is still warned or refused.
set -eu

package=$PWD
program=$(mktemp -d)
trap 'rm -rf "$program"' EXIT
cd "$program"

stet new . tool empty
cat > src/main.stet <<'END'
must not panic
must terminate

import local/framefill { Format, Item, Queue, pack, pack_what_fits }

fn main() -> u8 {
  format = Format { capacity: 100, header_size: 8 }
  items = [Item { size: Env.args().size, splits: :anywhere }, Item { size: 1, is_urgent: true }]
  plan = pack(format, items) catch _ { return 1 }
  (other, _) = pack_what_fits(format, items) catch _ { return 1 }
  if plan.usage.overhead() != other.usage.overhead() { return 1 }

  var queue = Queue(format)
  for item in items { _ = queue.add(item) catch _ { return 1 } }
  batch = queue.take(1, used: Env.args().size, will_top_up: true) catch _ { return 1 }
  if batch.is_topped_up and queue.waiting_items() <= queue.waiting_bytes() { 0 } else { 1 }
}
END

stet add "$package" local/framefill > added.txt 2>&1 || { cat added.txt; exit 1; }
if grep -E 'unproved guard|calls? of `panic`|may not terminate' added.txt; then exit 1; fi
stet prove --thorough
