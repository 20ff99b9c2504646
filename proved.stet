// The laws: the harms that must never happen, worded without the rules that prevent them. They're
// only here for their proofs, and the package's users can't import them. What each call does is
// claimed on that call, in company.stet.
//
// `prove_for` lists the laws under the rules of NOTES.md. Each file in laws/ has its laws first,
// and then their helpers.

import bytes { Bytes }
import ./company { Batch, Period, Policy, Pool, Quorum }
import ./core/counting { contributor_count, contributors_of, repeats_count_once }
import ./core/fairness
import ./core/group { group_in, headcount_at_least, waiting_in }
import ./core/likeness { are_alike, have_same_numbers, is_renaming }
import ./core/moments { moment_limit }
import ./core/report { Report }
import ./core/round_spec { is_released, left_by }
import ./core/rules { Rules }
import ./core/shuffle { drawn }

part laws/calls
part laws/groups
part laws/panics
part laws/paths
part laws/privacy
part laws/rounds
part laws/saves
part laws/waits

// Name every law here. Each is proved for all of its arguments, and not just for these. The `proof`
// lines help no other proof, but without them those laws would only be proved for Int.
fn prove_for<T: Owned + Copy>(policy: Policy, arrivals: [Arrival<T>]) {
  var pool = Pool<T>.with_terms(policy, []) catch _ { Pool<T>.new(policy) }
  now = Moment.epoch()
  correction = Correction { contributor: "", wrong: [], right: [""] }

  // Company, in laws/groups.stet.
  proof no_smaller_group_wrote_it<T>([], [])
  _ = write_alone<T>(pool, "", [])

  // The largest group, in the same file.
  proof nobody_holds_back_the_rest<T>([], [], now, pool.rules(), [])

  // Privacy, in laws/privacy.stet. `play_twice` leads to `release_both`.
  _ = play_twice<T>(pool, Map(), [], [])
  for arrival in arrivals { _ = submit_at_either_time(pool, arrival, now) }
  uses_the_supplied_numbers(edit pool, now, 0s)

  // The privacy of a batch's order, in core/fairness.stet.
  proof {
    fairness.every_order_can_be_drawn<T>([], [])
    fairness.no_order_is_drawn_twice<T>([], [], [], [])
  }

  // Waits, in laws/waits.stet. This leads to `round_cuts_no_wait`.
  for arrival in arrivals {
    var fresh = Pool<T>.new(policy)
    _ = early_date_cuts_no_wait(edit fresh, arrival, [])
  }

  // Paths, in laws/paths.stet. The rule on corrections is all claimed on `Pool.correct_path`.
  var empty = Pool<T>.new(policy)
  wrong_path_is_left_for_good(edit empty, correction, ["Acme"], [])

  // Rounds, in laws/rounds.stet.
  refusal_leaves_no_trace(edit pool, now, 0s)
  wrong_date_never_stops_it(edit pool, now, now)

  // No call panics, in laws/panics.stet.
  round_never_panics(edit pool, now, 0s)
  for arrival in arrivals { submission_never_panics(edit pool, arrival) }
  correction_never_panics(edit pool, correction)
}

// Saves, in laws/saves.stet. These stand apart, since they need a type that can be saved.
fn prove_saves_for<T: Owned + Copy + Bytes<bytes.Anywhere>>(policy: Policy) {
  _ = save_and_restore(Pool<T>.new(policy))
  _ = restore<T>([])
}

// Types that a user might have. One has a float, which needn't equal itself, and a Map, whose order
// `==` ignores. The other's values can't be told apart at all.
type Answer = skipped | score(F64) | choices(Map<Text, Int>, Text?)
data Signature is Bytes {}

// Stet proves generic code for each type that it's called with, so this chooses the types.
pub fn prove_for_each_type(policy: Policy) {
  prove_for<Text>(policy, [])
  prove_for<Int>(policy, [])
  prove_for<Answer>(policy, [])
  prove_for<Signature>(policy, [])

  // The prover can't follow the checksum through a copy of a Map, so saving one is only tested.
  prove_saves_for<Text>(policy)
  prove_saves_for<Int>(policy)
  prove_saves_for<Signature>(policy)
}
