// Luck, as a deck of cards for each stage. Just the stage's pass rate of its cards say "pass", and
// each person that it sees draws the next one. Every rehearsal cuts the deck at a different place.
//
// A rehearsal's cards are the same however many people apply. So two plans are always compared on
// the same luck, and the same plan always gets the same answer.
import random
import ./course { max_people }
import ./plan { PassRate, Plan }

pub const rehearsals = 2000
const cards_between_cuts = 200
const cards = rehearsals * cards_between_cuts + 30_000

pub type Rehearsal = Int where 0 <= it < rehearsals

// `passes_before[n]` is how many of the first n cards say "pass".
pub type Deck { passes_before: List<Int>, cuts: List<Int> }
  claim is_running_count(@passes_before)
  claim @cuts.size == rehearsals
  claim every cut in @cuts { 0 <= cut < @passes_before.size - max_people }

spec fn is_running_count(counts: [Int]) -> Bool {
  every later in 0..counts.size {
    every earlier in 0..later { 0 <= counts[later] - counts[earlier] <= later - earlier }
  }
}

pub fn Deck.shuffled(pass_rate: PassRate, seed: Int) -> Deck {
  var rng = random.new(seed)
  var cuts = List.filled_by(rehearsals, rehearsal => rehearsal * cards_between_cuts)
  rng.shuffle(edit cuts)

  all_passes = cards * pass_rate / 100
  var passes_before = List.filled(cards + 1, 0), passes = 0, state = u32.wrap(rng.next())
  for card in 0..cards {
    invariant is_running_count(passes_before[..card + 1]) and passes == passes_before[card]

    if next_fraction(edit state) * F64(cards - card) < F64(all_passes - passes) { passes += 1 }
    passes_before[card + 1] = passes
  }

  Deck { passes_before, cuts }
}

// A number from 0 up to 1, by Mulberry32. A plan takes millions, and in a browser this is several
// times faster than the 64-bit generator in `random`.
fn next_fraction(edit state: u32) -> F64 {
  state = state +% 0x6d2b79f5
  var mixed = (state ^ (state >> 15)) *% (state | 1)
  mixed = mixed ^ (mixed +% ((mixed ^ (mixed >> 7)) *% (mixed | 61)))
  F64(mixed ^ (mixed >> 14)) / 4_294_967_296.0
}

// A deck with no luck in it, which always passes the nearest whole number to its rate.
pub fn Deck.even(pass_rate: PassRate) -> Deck {
  Deck {
    passes_before: List.filled_by(max_people + 1, people => (people * pass_rate + 50) / 100),
    cuts: List.filled(rehearsals, 0),
  }
}

// How many pass, of the first `people` to draw.
pub fn Deck.passes(self, rehearsal: Rehearsal, people: Int) -> Int {
  require 0 <= people <= max_people
  claim 0 <= result <= people

  cut = @cuts[rehearsal]
  @passes_before[cut + people] - @passes_before[cut]
}

// Showing up on the first day takes a card too, so there's one more deck than there are stages.
fn pass_rates(plan: Plan) -> List<PassRate> {
  var rates = plan.stages.map(stage => stage.pass_rate)
  rates.push(100 - plan.no_show_rate)
  rates
}

pub fn shuffled_decks(plan: Plan) -> List<Deck> {
  rates = pass_rates(plan)
  List.filled_by(rates.size, at => Deck.shuffled(rates[at], at))
}

pub fn even_decks(plan: Plan) -> List<Deck> { pass_rates(plan).map(rate => Deck.even(rate)) }
