import ./course { max_days }
import ./plan { max_capacity, max_stages, max_waiting }

fn passes_in_each_rehearsal(deck: Deck, people: Int) -> List<F64> {
  List.filled_by(rehearsals, rehearsal => F64(deck.passes(rehearsal, people)))
}

fn expect_independent_people(people: Int, spread_within: F64) {
  passes = passes_in_each_rehearsal(Deck.shuffled(30, 1), people)
  mean = passes.sum() / F64(rehearsals)
  spread = (passes.sum(it => (it - mean) * (it - mean)) / F64(rehearsals)).sqrt()
  true_spread = (F64(people) * 0.3 * 0.7).sqrt()
  expect mean.is_near(F64(people) * 0.3, true_spread * 0.07)
  expect spread.is_near(true_spread, true_spread * spread_within)
}

// The most that a stage with a limit can see, with every line and the hires. Only groups and a log
// make a larger crowd.
const most_without_groups = max_days * max_capacity + max_stages * max_waiting + max_waiting

test "passes have the mean and the spread of independent people" {
  expect_independent_people(each(10, 300, 5000, 20_000, 30_000, most_without_groups), 0.05)
}

// Ten rehearsals share each of these cards, so it's like measuring the spread of only 200.
test "the largest crowd that isn't endless passes roughly as independent people would" {
  expect_independent_people(endless - 1, 0.1)
}

test "whole hands pass exactly the deck's rate, over all the rehearsals" {
  people = each(200, 400, 20_000)
  expect passes_in_each_rehearsal(Deck.shuffled(7, 2), people).sum()
    == F64(rehearsals * people * 7 / 100)
}

test "everyone passes at 100%" {
  expect passes_in_each_rehearsal(Deck.shuffled(100, 0), 77).all(it => it == 77.0)
}

test "an even deck rounds to the nearest person" {
  deck = Deck.even(55)
  expect [0, 1, 2, 10, 100].map(people => deck.passes(0, people)) == [0, 1, 1, 6, 55]
  expect [199, 200, 201, 20_010].map(people => deck.passes(0, people)) == [109, 110, 111, 11_006]
}
