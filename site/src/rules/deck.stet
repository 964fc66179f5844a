// Luck, as a deck of cards for each stage. Just the stage's pass rate of its cards say "pass", and
// each person that it sees draws the next one. Every rehearsal cuts the deck at a different place.
//
// Rehearsals that drew the same run of cards would share their luck, but 40 million cards would
// take too long to shuffle. So a deck is made of a few thousand hands, which are dealt over and
// over in a new order.
//
// A rehearsal's cards are the same however many people apply. So two plans are always compared on
// the same luck, and the same plan always gets the same answer.
import random
import ./course { endless, max_applicants }
import ./plan { PassRate, Plan }

pub const rehearsals = 2000
const hand_size = 200
const counts_in_a_hand = hand_size + 1
const cards = rehearsals * hand_size
const deals_between_cuts = max_applicants / hand_size
const deals_after_a_cut = endless / hand_size + 1

pub type Rehearsal = Int where 0 <= it < rehearsals

// For each hand, how many of its cards say "pass", and how many of its first 0, 1, 2 … do. Those
// counts are bytes in one list, since a rehearsal spends most of its time fetching them.
type Hands { passes: List<u8>, counts: List<u8> }
  claim @counts.size == @passes.size * counts_in_a_hand and are_running_counts(@counts)
  claim every hand, passes in @passes { passes == @counts[hand * counts_in_a_hand + hand_size] }

spec fn are_running_counts(counts: [u8]) -> Bool {
  every at, count in counts {
    if at % counts_in_a_hand == 0 { count == 0 } else { 0 <= count - counts[at - 1] <= 1 }
  }
}

fn Hands.passes_among(self, hand: Int, first_cards: Int) -> Int {
  @counts[hand * counts_in_a_hand + first_cards]
}

pub type Deck {
  pub readonly pass_rate: PassRate,
  hands: Hands,
  // The hand at each deal, and how many passed in all the deals before it.
  deals: List<u16>,
  passes_before_deal: List<i32>,
  // The deal at which each rehearsal begins.
  cuts: List<i32>,
}
  claim has_rate(@hands, @pass_rate)
  claim every hand in @deals { hand < @hands.passes.size }
  claim @passes_before_deal.size == @deals.size + 1
  claim every deal, hand in @deals {
    @passes_before_deal[deal + 1] == @passes_before_deal[deal] + @hands.passes[hand]
  }
  claim are_cuts(@cuts, @deals)

spec fn has_rate(hands: Hands, pass_rate: PassRate) -> Bool {
  hands.passes.sum(it => Int(it)) * 100 == hands.passes.size * hand_size * pass_rate
}

spec fn are_cuts(cuts: [i32], deals: [u16]) -> Bool {
  cuts.size == rehearsals and every cut in cuts { 0 <= cut <= deals.size - deals_after_a_cut }
}

pub fn Deck.shuffled(pass_rate: PassRate, seed: Int) -> Deck {
  claim result.pass_rate == pass_rate

  var rng = random.new(seed)
  hands = shuffle_hands(pass_rate, u32.wrap(rng.next()))
  deals = shuffle_deals(u32.wrap(rng.next()))
  cuts = List.filled_by(rehearsals, rehearsal => i32(rehearsal * deals_between_cuts))
  Deck.of(pass_rate, hands, deals, cuts)
}

// The hundredths of a person that are added before rounding down.
pub type Rounding = Int where 0 <= it <= 99

pub const to_nearest: Rounding = 50

// A deck with no luck in it, which always passes its rate, rounded to a whole number.
pub fn Deck.even(pass_rate: PassRate, rounding: Rounding = to_nearest) -> Deck {
  claim result.pass_rate == pass_rate
  claim every people in 0..endless {
    result.passes(0, people) == (people * pass_rate + rounding) / 100
  }

  counts = List.filled_by(counts_in_a_hand, people => u8((people * pass_rate + rounding) / 100))
  (deals, cuts) = (List.filled(deals_after_a_cut, u16(0)), List.filled(rehearsals, i32(0)))
  deck = Deck.of(pass_rate, Hands { passes: [counts[hand_size]], counts }, deals, cuts)
  prove every people in 0..endless {
    deck.passes(0, people) == (people * pass_rate + rounding) / 100
  } by {
    even_deals_add_up(deck, people / hand_size)
    prove people * pass_rate
      == people / hand_size * (2 * pass_rate) * 100 + people % hand_size * pass_rate
  }

  deck
}

proof fn even_deals_add_up(deck: Deck, deals: Int) {
  require 0 <= deals <= deck.deals.size and deck.hands.passes.size == 1
  claim deck.passes_before_deal[deals] - deck.passes_before_deal[0] == deals * deck.hands.passes[0]
  decreases deals

  if deals > 0 { even_deals_add_up(deck, deals - 1) }
}

fn Deck.of(
  pass_rate: PassRate,
  take hands: Hands,
  take deals: List<u16>,
  take cuts: List<i32>,
) -> Deck {
  proved require has_rate(hands, pass_rate) and are_cuts(cuts, deals)
  proved require every hand in deals { hand < hands.passes.size }
  claim result.pass_rate == pass_rate

  var passes_before_deal = List.filled(deals.size + 1, i32(0))
  for deal, hand in deals {
    passes_before_deal[deal + 1] = passes_before_deal[deal] + hands.passes[hand]
  }

  Deck { pass_rate, hands, deals, passes_before_deal, cuts }
}

fn shuffle_hands(pass_rate: PassRate, seed: u32) -> Hands {
  claim result.passes.size == rehearsals and has_rate(result, pass_rate)

  var counts = List.filled(rehearsals * counts_in_a_hand, u8(0))
  var passes = List<u8>(), passes_left = cards / 100 * pass_rate
  for hand in 0..rehearsals {
    invariant passes.sum(it => Int(it)) + passes_left == cards / 100 * pass_rate

    var count = u8(0)
    counts[hand * counts_in_a_hand] = 0
    for card in 0..hand_size {
      invariant are_running_counts(counts[..hand * counts_in_a_hand + card + 1])
      invariant count == counts[hand * counts_in_a_hand + card] and count <= card
      invariant 0 <= passes_left - count <= cards - hand * hand_size - card

      cards_left = cards - hand * hand_size - card
      if draw(seed, cards_left, cards_left) < passes_left - count { count += 1 }
      counts[hand * counts_in_a_hand + card + 1] = count
    }

    passes.push(count)
    passes_left -= count
  }

  Hands { passes, counts }
}

// In each round, every hand goes to just one rehearsal. So the rehearsals' luck evens out, and they
// come closer to the true odds than if each drew its own.
fn shuffle_deals(seed: u32) -> List<u16> {
  claim result.size == rehearsals * deals_between_cuts + deals_after_a_cut
  claim every hand in result { hand < rehearsals }

  var order = List.filled_by(rehearsals, hand => u16(hand))
  var deals = List.filled(rehearsals * deals_between_cuts + deals_after_a_cut, u16(0))
  for round in 0..deals_between_cuts {
    for rehearsal in 0..rehearsals {
      deal = rehearsal * deals_between_cuts + round
      order.swap(rehearsal, rehearsal + draw(seed, deal, rehearsals - rehearsal))
      deals[deal] = order[rehearsal]
    }
  }

  // A rehearsal that uses up its own deals goes on to the next one's, and the last to the first's.
  for deal in 0..deals_after_a_cut { deals[rehearsals * deals_between_cuts + deal] = deals[deal] }

  deals
}

// A seed's nth random number, from 0 up to `limit`, by Mulberry32. A plan takes millions, and in a
// browser this is several times faster than the 64-bit generator in `random`.
fn draw(seed: u32, n: Int, limit: Int) -> Int {
  require 1 <= limit <= cards
  claim 0 <= result < limit

  state = seed +% u32.wrap(n) *% 0x6d2b79f5
  var mixed = (state ^ (state >> 15)) *% (state | 1)
  mixed = mixed ^ (mixed +% ((mixed ^ (mixed >> 7)) *% (mixed | 61)))
  Int(mixed ^ (mixed >> 14)) * limit / 4_294_967_296
}

// How many pass, of the first `people` to draw. Even at 1%, an endless crowd stays endless.
pub fn Deck.passes(self, rehearsal: Rehearsal, people: Int) -> Int {
  require people >= 0
  claim 0 <= result <= people

  if people >= endless { return people }
  cut = @cuts[rehearsal]
  deal = cut + people / hand_size
  proof deals_add_up(self, cut, deal)
  proof cards_add_up(@hands, @deals[deal], 0, people % hand_size)
  in_earlier_deals = Int(@passes_before_deal[deal]) - @passes_before_deal[cut]
  in_earlier_deals + @hands.passes_among(@deals[deal], people % hand_size)
}

pub proof fn more_people_never_pass_fewer(deck: Deck, rehearsal: Rehearsal, fewer: Int, more: Int) {
  require 0 <= fewer <= more
  claim deck.passes(rehearsal, fewer) <= deck.passes(rehearsal, more)

  if more >= endless { return }
  cut = deck.cuts[rehearsal]
  (earlier, later) = (cut + fewer / hand_size, cut + more / hand_size)
  if earlier == later {
    cards_add_up(deck.hands, deck.deals[earlier], fewer % hand_size, more % hand_size)
  } else {
    cards_add_up(deck.hands, deck.deals[earlier], fewer % hand_size, hand_size)
  }
}

proof fn cards_add_up(hands: Hands, hand: Int, from: Int, to: Int) {
  require 0 <= hand < hands.passes.size and 0 <= from <= to <= hand_size
  claim 0 <= hands.passes_among(hand, to) - hands.passes_among(hand, from) <= to - from
  decreases to

  if from < to { cards_add_up(hands, hand, from, to - 1) }
}

proof fn deals_add_up(deck: Deck, from: Int, to: Int) {
  require 0 <= from <= to <= deck.deals.size
  claim 0 <= deck.passes_before_deal[to] - deck.passes_before_deal[from] <= (to - from) * hand_size
  decreases to

  if from < to {
    deals_add_up(deck, from, to - 1)
    cards_add_up(deck.hands, deck.deals[to - 1], 0, hand_size)
  }
}

// Showing up on the first day takes a card too, so there's one more deck than there are stages.
fn pass_rates(plan: Plan) -> List<PassRate> {
  var rates = plan.stages.map(stage => stage.pass_rate)
  rates.push(100 - plan.no_show_rate)
  rates
}

pub spec fn have_the_rates_of(decks: [Deck], plan: Plan) -> Bool {
  decks.size == plan.stages.size + 1
    and decks[plan.stages.size].pass_rate == 100 - plan.no_show_rate
    and every at, stage in plan.stages { decks[at].pass_rate == stage.pass_rate }
}

pub fn shuffled_decks(plan: Plan) -> List<Deck> {
  claim have_the_rates_of(result, plan)

  rates = pass_rates(plan)
  List.filled_by(rates.size, at => Deck.shuffled(rates[at], at))
}

pub fn even_decks(plan: Plan, rounding: Rounding = to_nearest) -> List<Deck> {
  claim have_the_rates_of(result, plan)

  pass_rates(plan).map(rate => Deck.even(rate, rounding))
}
