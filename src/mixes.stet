// Ranks mixes of packs, and searches for the best one that holds the whole of a missing amount.
import ./measures { Amount, Count, Price }

// What's missing, and what the customer agreed to pay for it.
pub data Need { amount: Int, packs: Count, value: Int }

// All that a mix is ranked by, besides its charge. `price` is the price on the shelf.
pub data Totals { amount: Int = 0, price: Int = 0, packs: Int = 0, products: Int = 0 }

// Lower is better. Of two mixes that are equally close, the cheaper one wins.
pub type Rank = (F64, Int)

// What each flaw in a replacement costs, for each 100% of the missing amount, value or pack count.
const shortfall_weight = 3.0
const surplus_weight = 1.0
const store_cost_weight = 1.0
const extra_packs_weight = 0.04
const extra_product_weight = 0.05

fn excess(amount: Int, over: Int, whole: Int) -> F64 { F64(max(amount - over, 0)) / F64(whole) }

pub fn Need.rank(self, mix: Totals, charge: Int) -> Rank {
  penalty = shortfall_weight * excess(@amount, mix.amount, @amount)
    + surplus_weight * excess(mix.amount, @amount, @amount)
    // A free gift has no value to compare with, so there each cent counts in full.
    + store_cost_weight * excess(mix.price, charge, max(@value, 1))
    + extra_packs_weight * excess(mix.packs, @packs, @packs)
    + extra_product_weight * F64(mix.products - 1)
  (penalty, mix.price)
}

// The search relies on this never falling as any of the totals rises.
fn Need.rank_whole(self, mix: Totals) -> Rank { @rank(mix, min(mix.price, @value)) }

// The free packs of one product.
pub data Pile { size: Amount, price: Price, count: Count }

// What's to be had from one pile and all those after it. `best_buy` costs least for its size.
type Rest { amount: Int, smallest: Amount, cheapest: Price, best_buy: Pile }

fn rests_of(piles: [Pile]) -> List<Rest> {
  var rests = List<Rest>()
  for _, pile in reverse piles {
    var rest = rests.last()
      else Rest { amount: 0, smallest: pile.size, cheapest: pile.price, best_buy: pile }
    rest.amount += pile.count * pile.size
    rest.cheapest = min(rest.cheapest, pile.price)
    if pile.price * rest.best_buy.size < rest.best_buy.price * pile.size { rest.best_buy = pile }
    rests.push(rest)
  }

  rests.reverse()
  rests
}

// `counts` has the packs taken from each pile so far, and `best` those that gave `to_beat`.
type Search {
  need: Need,
  piles: [Pile],
  rests: List<Rest>,
  counts: List<Count>,
  best: List<Count>? = none,
  to_beat: Rank,
  tries_left: Int,
}

// Whether completing the mix from the piles at `from` and after might give the best one yet.
fn Search.has_hope(self, mix: Totals, from: Size) -> Bool {
  (rest, room) = (@rests[from], @need.amount - mix.amount)
  if rest.amount < room { return false }

  // Any way of completing it adds at least this much to each total.
  packs = room.ceil_div(@piles[from].size)
  amount = max(room, packs * rest.smallest)
  price = amount.mul_div(rest.best_buy.price, rest.best_buy.size, :floor)
    else panic("it's no more than the packs would cost")
  at_best = Totals {
    amount: mix.amount + amount,
    price: mix.price + max(price, packs * rest.cheapest),
    packs: mix.packs + packs,
    products: mix.products + 1,
  }

  @need.rank_whole(at_best) < @to_beat
}

fn Search.complete(edit self, mix: Totals, from: Size) {
  for at in from..@piles.size {
    if @tries_left == 0 or not @has_hope(mix, at) { return }
    pile = @piles[at]
    for count in reverse 1..=min((@need.amount - mix.amount).ceil_div(pile.size), pile.count) {
      if @tries_left == 0 { break }
      @tries_left -= 1
      @counts[at] = count
      larger = Totals {
        amount: mix.amount + count * pile.size,
        price: mix.price + count * pile.price,
        packs: mix.packs + count,
        products: mix.products + 1,
      }

      if larger.amount < @need.amount {
        @complete(larger, at + 1)
      } else if @need.rank_whole(larger) < @to_beat {
        @to_beat = @need.rank_whole(larger)
        @best = @counts
      }
    }

    @counts[at] = 0
  }
}

// The search runs to its end if there are at most this many products, and this many of the smallest
// packs would hold the amount. Otherwise it stops after `max_tries` mixes, to keep the keys quick.
const max_products = 8
const max_packs = 12
const max_tries = 1000

// Returns how many packs the best whole mix takes from each pile, if it ranks above `to_beat`. The
// piles are listed largest first.
pub fn Need.best_mix(self, piles: [Pile], to_beat: Rank) -> List<Count>? {
  is_small = piles.size <= max_products and piles.all(pile => max_packs * pile.size >= @amount)
  var search = Search {
    need: self,
    piles,
    rests: rests_of(piles),
    counts: List.filled(piles.size, 0),
    to_beat,
    tries_left: if is_small { Int.max_value() } else { max_tries },
  }

  search.complete(Totals {}, 0)
  search.best
}
