// Builds replacements for one missing item out of the pack sizes in stock, and weighs them.
import ./ledger { Ledger, is_fair_amount }
import ./measures { Count }
import ./shop { Packs }
import ./stock { Stock }

// A product that suits the order, and whose packs aren't too large.
type Candidate { product: Size, size: measures.Amount }

// A line that's waiting. Its candidates are listed largest first, and then cheapest first.
pub type Shortage { pub readonly line: Size, pub readonly wanted: Int, candidates: List<Candidate> }

// `products` are those of the missing product's kind that had packs to spare before any choice.
pub fn Shortage.new(books: Ledger, line: Size, products: [Size]) -> Shortage {
  wanted = books.wanted(line)
  var candidates = List<Candidate>()
  for product in products {
    size = books.store.products[product].size.amount
    if size <= 2 * wanted and books.store.can_stand_in(product, books.lines[line].item) {
      candidates.push(Candidate { product, size })
    }
  }

  candidates.sort_by(each => (-each.size, books.store.products[each.product].price))
  Shortage { line, wanted, candidates }
}

// How many products could go into a replacement.
pub fn Shortage.alternatives(self, free: Stock) -> Size {
  @candidates.count(each => free[each.product] > 0)
}

// The same, but including those that have all been promised since.
pub fn Shortage.candidate_count(self) -> Size { @candidates.size }

pub fn Shortage.can_use(self, product: Size) -> Bool {
  @candidates.any(each => each.product == product)
}

// Whether there's a free pack that this item could use, and `other` couldn't.
pub fn Shortage.has_more_choice_than(self, other: Shortage, free: Stock) -> Bool {
  @candidates.any(each => free[each.product] > 0 and not other.can_use(each.product))
}

// The amount in all the packs that could go into a replacement.
fn Shortage.supply(self, free: Stock) -> Int {
  @candidates.sum(each => free[each.product] * each.size)
}

// This is exact, with no search. A pack of half the amount or more is a replacement by itself, and
// smaller ones can be added one at a time without jumping from under half to over double.
pub fn Shortage.has_option(self, free: Stock) -> Bool { 2 * @supply(free) >= @wanted }

// Some packs, and the amount that they hold.
pub data Basket { packs: Packs = Map(), amount: Int = 0 }

fn Basket.count(self, candidate: Candidate) -> Count { @packs.get(candidate.product) else 0 }

// A negative `change` takes packs out.
fn Basket.add(edit self, candidate: Candidate, change: Int) {
  if change == 0 { return }
  count = @count(candidate) + change
  if count == 0 {
    _ = @packs.swap_remove(candidate.product)
  } else {
    @packs[candidate.product] = count
  }

  @amount += change * candidate.size
}

// Adds as much as fits in the missing amount, from the products that aren't in the basket yet.
fn Shortage.fill(self, edit basket: Basket, free: Stock) {
  for candidate in @candidates {
    room = @wanted - basket.amount
    if candidate.size <= room and basket.count(candidate) == 0 {
      basket.add(candidate, min(room / candidate.size, free[candidate.product]))
    }
  }
}

// Adds the smallest pack that completes the missing amount, and takes out any that it makes
// needless. Returns false if there's no such pack.
fn Shortage.top_up(self, edit basket: Basket, free: Stock) -> Bool {
  room = @wanted - basket.amount
  extra = @candidates
      .filter(each => each.size >= room and basket.count(each) < free[each.product])
      .min_by(each => each.size)
    else return false
  basket.add(extra, 1)
  for candidate in @candidates {
    surplus = basket.amount - @wanted
    if candidate.size <= surplus {
      basket.add(candidate, -min(surplus / candidate.size, basket.count(candidate)))
    }
  }

  true
}

// Using a pack or two fewer of one product can leave room for an exact fit, as in 400 + 2 × 300.
const counts_tried = 3

// Starts from each product in turn, and makes up the rest from the others. That isn't every
// combination, but it has a full one if any exists, and otherwise the largest. It may have repeats.
pub fn Shortage.baskets(self, free: Stock) -> List<Basket> {
  var found = List<Basket>()
  for lead in @candidates {
    most = min(@wanted.ceil_div(lead.size), free[lead.product])
    for count in reverse max(most - counts_tried + 1, 1)..=most {
      var basket = Basket {}
      basket.add(lead, count)

      // A basket that's short is worth offering only if another pack would overfill it.
      if count == most or (count + 1) * lead.size > @wanted { found.push(basket) }
      if basket.amount >= @wanted { continue }

      @fill(edit basket, free)
      var topped_up = basket
      if basket.amount < @wanted and @top_up(edit topped_up, free) { found.push(topped_up) }
      if count == most or basket.amount + lead.size > @wanted { found.push(basket) }
    }
  }

  found.retain(basket => is_fair_amount(basket.amount, @wanted))
  found
}

// What each flaw in a replacement costs, for each 100% of the missing amount, value or pack count.
const shortfall_weight = 3.0
const surplus_weight = 1.0
const store_cost_weight = 1.0
const extra_packs_weight = 0.04
const extra_product_weight = 0.05

fn excess(amount: Int, over: Int, whole: Int) -> F64 { F64(max(amount - over, 0)) / F64(whole) }

// Lower is better. Of two replacements that are equally close, the cheaper one wins.
pub fn Shortage.rank(self, books: Ledger, basket: Basket) -> (F64, Int) {
  line = books.lines[@line]
  price = books.store.price_of(basket.packs)
  charge = books.charge_for(@line, basket.packs)
  pack_count = basket.packs.values().sum(count => Int(count))
  penalty = shortfall_weight * excess(@wanted, basket.amount, @wanted)
    + surplus_weight * excess(basket.amount, @wanted, @wanted)
    // A free gift has no value to compare with, so there each cent counts in full.
    + store_cost_weight * excess(price, charge, max(line.missing_value(), 1))
    + extra_packs_weight * excess(pack_count, line.missing(), line.missing())
    + extra_product_weight * F64(basket.packs.size - 1)
  (penalty, price)
}

// Returns up to `limit` different replacements, best first.
pub fn Shortage.best(self, books: Ledger, free: Stock, limit: Size) -> List<Basket> {
  var ranked = @baskets(free).map(basket => (@rank(books, basket), basket)), best = List<Basket>()
  ranked.sort_by(((rank, _)) => rank)
  for (_, basket) in take ranked {
    if best.size == limit { break }
    best.push_unique(basket)
  }

  best
}
