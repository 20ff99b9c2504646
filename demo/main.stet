// A feedback box that publishes each midnight. One team fills at once, other comments find company
// in their department or the whole firm, and the last never does.
import company { Policy, Pool }

const day = 24h

const search: List<Text> = ["Search", "Engineering", "Acme"]
const mobile: List<Text> = ["Mobile", "Engineering", "Acme"]
const security: List<Text> = ["Security", "Engineering", "Acme"]
const retail: List<Text> = ["Retail", "Sales", "Acme"]
const payroll: List<Text> = ["Payroll", "Finance", "Acme"]

// Each has the day that it's written, its author, their team and what they say.
const comments: List<(Int, Text, List<Text>, Text)> = [
  (1, "ann", search, "On-call is exhausting."),
  (1, "bob", search, "Our planning works well."),
  (1, "cat", search, "We need a designer."),
  (1, "dee", mobile, "Builds are slow."),
  (1, "dee", mobile, "Reviews take days."),
  (1, "eve", mobile, "More demos, please."),
  (1, "fay", retail, "Targets keep changing."),
  (1, "gus", retail, "The office is too loud."),
  (2, "hal", security, "Too many meetings."),
  (2, "ivy", payroll, "Promotions are a mystery."),
  (5, "joe", payroll, "I'm thinking of leaving."),
]

fn main() {
  var pool = Pool<Text>.new(Policy { min_contributors: 3, wait: 2 * day, interval: day })
  for today in 1..=11 {
    // These times are made up. A real program has to pass Clock.now(), and wait for each round.
    noon = Moment.epoch() + today * day + 12h
    for (written, author, team, comment) in comments {
      if written == today { pool.submit(comment, author, team, noon) }
    }

    midnight = pool.next_round(noon)
    for batch in pool.release(midnight, n => Random.below(n)) {
      Console.print("Day {today}, {batch.category.join(" in ")}:")
      for comment in batch.values { Console.print("  {comment}") }
    }
  }

  Console.print("For the operator: {pool.held_count()} held, {pool.discarded_count} discarded")
}
