// Picks old customers who are like the new ones in age and region, so that it's fair to compare
// what the two groups spend. The customers are made up, and only their age affects their spending.

import random
import subsample { Bands, Options, Trait }

data Customer { age: Int, region: Text, spend: Int }

const ages = Bands.new([30.0, 45.0, 60.0])

fn age_band(customer: Customer) -> Text { ages.label(F64(customer.age)) }

fn region(customer: Customer) -> Text { customer.region }

fn main() {
  var rng = random.new(1)
  newcomers = make_up(edit rng, 300, 18, [("abroad", 1), ("north", 60), ("south", 30), ("west", 9)])
  regulars = make_up(edit rng, 4000, 22, [("north", 40), ("south", 58), ("west", 2)])

  traits = [
    Trait<Customer> { name: "age", bin_of: age_band, merges: [:neighbors(ages.labels)] },
    Trait<Customer> { name: "region", bin_of: region, merges: [:any_of(["south", "west"])] },
  ]

  options = Options { target_size: 800, leave_out_unmatched: true }
  sample = subsample.draw(newcomers, regulars, traits, 2027, options)
  Console.print(sample.report())

  matched = sample.drawn.map(position => regulars[position])
  Console.print("New customers spend {mean_spend(newcomers)} on average.")
  Console.print(
    "Old ones spend {mean_spend(regulars)}, and those like the new ones {mean_spend(matched)}."
  )
}

fn make_up(
  edit rng: random.Rng,
  count: Size,
  youngest: Int,
  regions: [(Str, Int)],
) -> List<Customer> {
  weights = regions.map(((_, weight)) => F64(weight))
  List.filled_by(count, _ => {
    age = rng.between(youngest, youngest + 45)
    at = rng.weighted(weights) else panic("the weights are positive")
    Customer { age, region: regions[at].0, spend: 2 * age + rng.below(20) }
  })
}

fn mean_spend(customers: [Customer]) -> Text {
  (F64(customers.sum(customer => customer.spend)) / F64(customers.size)).to_fixed(2)
}
