#!/bin/sh
# Follows README.md's steps for saving and UPGRADING.md's for upgrading, in a separate program that
# adds this package. The types and the `stet accept` commands come from those pages themselves. Run
# this from the package's folder. It takes several minutes if nothing is cached.
set -eu

package=$PWD
work=$(mktemp -d)
trap 'rm -rf "$work"' EXIT

fail() { echo "$1" >&2; exit 1; }

# Prints the block of code in a page that has these words, without its margin.
from_page() {
  awk -v words="$2" '
    /^ *```/ && inside && index(block, words) { printf "%s", block }
    /^ *```/ { inside = !inside; block = ""; margin = index($0, "`"); next }
    { block = block substr($0, margin) "\n" }
  ' "$package/$1" | grep . || fail "$1 has no code with \`$2\`"
}

saving=$(from_page README.md 'data State')
dollars=$(echo "$saving" | grep '^data Pay ')
marked_state=$(echo "$saving" | grep -v '^data Pay ')
plain_state=$(echo "$marked_state" | sed 's/ { is_saved = true }//')
cents=$(from_page UPGRADING.md 'fn upgrade')
moving=$(from_page UPGRADING.md 'fn move_save')
accept_upgrade=$(from_page UPGRADING.md 'stet accept Pool:same')
give_up_plain_state=$(from_page UPGRADING.md 'stet accept State:lost')

# Writes a program from its state, its type of value and any other body for its main.
write_program() {
  cat > src/main.stet <<END
import privacy/company
$1
$2

// A batch of 5, and a pool that holds 3.
fn example() -> (Pool<Pay>, List<Batch<Pay>>) {
  var pool = Pool<Pay>.new(company.Policy { min_contributors: 1, wait: 1h, interval: 1h })
  pool.submit(Pay { amount: 5 }, "bob", ["Acme"], Moment.epoch())
  unpublished = pool.release(Moment.epoch() + 1h, _ => 0)
  pool.submit(Pay { amount: 3 }, "ann", ["Acme"], Moment.epoch())
  (pool, unpublished)
}

fn main() {
  // Reading a bare pool too is what lets a plain record past stet check.
  _ = bytes.try_decode<Pool<Pay>>([])

  ${3:-$read_back}
  released = state.pool.release(Moment.epoch() + 2h, _ => 0)
  Console.print("{state.unpublished[0].values[0].amount} {released[0].values[0].amount}")
}
END
}

read_back='(pool, unpublished) = example()
  if not io.exists("state.bin") { save(State { pool, unpublished }) }
  var state = load() else panic("the save was refused")'

expect_amounts() {
  amounts=$(stet run)
  [ "$amounts" = "$1" ] || fail "the batch and the pool gave $amounts, and not $1"
}

# Makes a project with this title, state and type of value, and has it save the example.
start_project() {
  echo "$1"
  cd "$(mktemp -d "$work/XXXXXX")"
  mkdir src
  cp "$package/package.stet" .
  stet add "$package" privacy/company
  write_program "$2" "$3"
  stet accept
  expect_amounts "5 3"
}

upgrade_to_cents() {
  write_program "$1" "$cents"
  $accept_upgrade
}

start_project "Saving and upgrading" "$marked_state" "$dollars"
upgrade_to_cents "$marked_state"
expect_amounts "500 300"

start_project "A plain record that's marked before the upgrade" "$plain_state" "$dollars"
write_program "$marked_state" "$dollars"
stet accept
upgrade_to_cents "$marked_state"
expect_amounts "500 300"

start_project "A plain record that's marked after the upgrade" "$plain_state" "$dollars"
upgrade_to_cents "$plain_state"
expect_amounts "5 3"
write_program "$marked_state" "$cents"
$give_up_plain_state
expect_amounts "500 300"

start_project "A plain record that was saved in cents" "$plain_state" "$cents"
read_moved='var state = bytes.try_decode<MarkedState>(io.read("marked.bin")) else panic("refused")'
write_program "$plain_state
$moving" "$cents" "move_save()
  $read_moved"
stet accept
expect_amounts "5 3"
without_state=$(echo "$plain_state" | grep '^import'; echo "$moving" | sed '/^fn /,$d')
write_program "$without_state" "$cents" "$read_moved"
$give_up_plain_state
expect_amounts "5 3"
