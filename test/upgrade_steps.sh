#!/bin/sh
# Follows README.md's steps for saving and upgrading, in a separate program that adds this package.
# The types and the `stet accept` commands come from README.md itself.
set -eu

package=$PWD
work=$(mktemp -d)
trap 'rm -rf "$work"' EXIT

fail() { echo "$1" >&2; exit 1; }

# Prints the block of code in README.md that has these words, without its margin.
from_readme() {
  awk -v words="$1" '
    /^ *```/ && inside && index(block, words) { printf "%s", block }
    /^ *```/ { inside = !inside; block = ""; margin = index($0, "`"); next }
    { block = block substr($0, margin) "\n" }
  ' "$package/README.md" | grep . || fail "README.md has no code with \`$1\`"
}

saving=$(from_readme 'data State')
dollars=$(echo "$saving" | grep '^data Pay ')
marked_state=$(echo "$saving" | grep -v '^data Pay ')
cents=$(from_readme 'fn upgrade')
accept_upgrade=$(from_readme 'stet accept Pool:same')

start_project() {
  echo "$1"
  cd "$(mktemp -d "$work/XXXXXX")"
  mkdir src
  cp "$package/package.stet" .
  stet add "$package" privacy/company
}

# Writes a program with these two pieces of code. It saves a batch of 5 and a pool of 3, unless
# there's a save already, and then prints what it reads back.
write_program() {
  cat > src/main.stet <<END
import privacy/company
$1
$2

fn example() -> State {
  var pool = Pool<Pay>.new(company.Policy { min_contributors: 1, wait: 1h, interval: 1h })
  pool.submit(Pay { amount: 5 }, "bob", ["Acme"], Moment.epoch())
  unpublished = pool.release(Moment.epoch() + 1h, _ => 0)
  pool.submit(Pay { amount: 3 }, "ann", ["Acme"], Moment.epoch())
  State { pool, unpublished }
}

fn show(take pool: Pool<Pay>, unpublished: [Batch<Pay>]) {
  released = pool.release(Moment.epoch() + 2h, _ => 0)
  Console.print("{unpublished[0].values[0].amount} {released[0].values[0].amount}")
}

fn main() {
  // Reading a bare pool too is what lets a plain record past \`stet check\`.
  _ = bytes.try_decode<Pool<Pay>>([])
  if not io.exists("state.bin") { save(example()) }
  state = load() else panic("the save was refused")
  show(state.pool, state.unpublished)
}
END
}

expect_amounts() {
  amounts=$(stet run)
  [ "$amounts" = "$1" ] || fail "the batch and the pool gave $amounts, and not $1"
}

start_project "Saving and upgrading"
write_program "$marked_state" "$dollars"
stet accept
expect_amounts "5 3"
write_program "$marked_state" "$cents"
$accept_upgrade
expect_amounts "500 300"
