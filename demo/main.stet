// Screens a day of comments on a web site, as the kind of abuse changes. It compares the chain with
// running the same tests in the order that they were written.
import filterorder { Chain, Prerequisite, Verdict }
import random

// The costs are estimates. To measure them instead, use Chain.passes_timed.
table Check     | cost: Int {
  civil         | 200
  no_spam_words | 12
  no_links      | 10
  decodes       | 5
  known_sender  | 30
}

data Comment { is_garbled: Bool, is_advert: Bool, has_link: Bool, is_from_bot: Bool, is_rude: Bool }

fn Check.accepts(self, comment: Comment) -> Bool {
  match self {
    :civil => not comment.is_rude
    :no_spam_words => not comment.is_advert
    :no_links => not comment.has_link
    :decodes => not comment.is_garbled
    :known_sender => not comment.is_from_bot
  }
}

table Period | title: Str           | advert_rate: F64 | bot_rate: F64 {
  morning    | "A wave of adverts"  | 0.7              | 0.3
  noon       | "Bots with no links" | 0.02             | 0.9
  evening    | "The adverts return" | 0.8              | 0.05
}

// Most adverts have a link, so once one of those two tests has run, the other finds little.
fn random_comment(edit rng: random.Rng, period: Period) -> Comment {
  is_advert = rng.chance(period.advert_rate)
  Comment {
    is_garbled: rng.chance(0.01),
    is_advert,
    has_link: is_advert and rng.chance(0.97),
    is_from_bot: rng.chance(period.bot_rate),
    is_rude: rng.chance(0.05),
  }
}

const comments_per_period = 200_000

fn main() {
  // A comment's text can't be read until it has been decoded.
  var chain = Chain<Check>.new(Check.all, [
    Prerequisite { first: :decodes, then: :civil },
    Prerequisite { first: :decodes, then: :no_spam_words },
    Prerequisite { first: :decodes, then: :no_links },
  ])

  written_order = chain.order()
  var rng = random.new(2027)
  for period in Period.all {
    var cost = 0, written_cost = 0, published = 0, written_published = 0
    for _ in 0..comments_per_period {
      comment = random_comment(edit rng, period)
      published += Int(chain.passes(check => {
        cost += check.cost
        Verdict { passed: check.accepts(comment), cost: check.cost }
      }))

      written_published += Int(written_order.all(check => {
        written_cost += check.cost
        check.accepts(comment)
      }))
    }

    Console.print(period.title)
    Console.print("  order      {chain.order().map(check => check.name).join(", ")}")
    Console.print("  mean cost  {mean(cost)}, against {mean(written_cost)} as written")
    Console.print("  published  {published}, against {written_published} as written")
  }
}

fn mean(total: Int) -> Text { (F64(total) / F64(comments_per_period)).to_fixed(1) }
