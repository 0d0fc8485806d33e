// Builds replacements for one missing item out of the pack sizes in stock, and weighs them.
//
// The search has two halves. `quick_baskets` builds a few replacements by rule of thumb. It's
// proved to find one if any exists, and it's the only source of those that hold less than is
// missing, but it can miss the best mix. `better_whole_mix` searches all the mixes that hold the
// whole amount, and is quick only because it's given a rank to beat. So the first half always runs
// first, and sets that rank. `best` and `shortlist` each put the two together, for different
// questions.
part proofs/replacements

import ./ledger { Ledger, is_fair_amount }
import ./lemmas
import ./measures { Count }
import ./mixes { Need, Pile, Rank, Totals }
import ./rules
import ./shop { Packs }
import ./stock { Stock }

// A product that suits the order, and whose packs aren't too large.
type Candidate { product: Size, size: measures.Amount }

// A line that's waiting. Its candidates are listed largest first, and then cheapest first.
pub type Shortage { pub readonly line: Size, pub readonly wanted: Int, candidates: List<Candidate> }
  claim @candidates.all_distinct(each => each.product)
  claim every each in @candidates { each.size <= 2 * @wanted }

// It describes its line of the ledger, and leaves out no product that has a pack in `free`.
pub spec fn Shortage.describes(self, books: Ledger, free: [Count]) -> Bool {
  books.lines.get(@line) is some(line)
    and @wanted == rules.missing_amount(books.store.value, line)
    and (every each in @candidates {
      rules.suits(books.store.value, line, each.product)
        and each.size == rules.pack_size(books.store.value, each.product)
    })
    and free.size == books.free.size
    and every product in 0..free.size {
      if free[product] > 0 and rules.could_use(books.store.value, line, product) {
        @candidates.any(each => each.product == product)
      }
    }
}

// The candidates are picked from `products`. Its answers about a stock are right so long as those
// include every suitable product that has a pack in that stock.
pub fn Shortage.new(books: Ledger, line: Size, products: [Size]) -> Shortage {
  proved require products.all_distinct(product => product)

  claim result.line == line
  claim every free: Stock {
    if free.size == books.free.size
        and (every product in 0..free.size {
          if free[product] > 0 and rules.suits(books.store.value, books.lines[line], product) {
            products.has(product)
          }
        }) {
      result.describes(books, free)
    }
  }

  wanted = books.wanted(line)
  var candidates = List<Candidate>()
  for at, product in products {
    invariant candidates.all_distinct(each => each.product)
    invariant every each in candidates {
      products[..at].has(each.product)
        and rules.could_use(books.store.value, books.lines[line], each.product)
        and each.size == rules.pack_size(books.store.value, each.product)
    }

    invariant every earlier in products[..at] {
      if rules.could_use(books.store.value, books.lines[line], earlier) {
        candidates.any(each => each.product == earlier)
      }
    }

    size = books.store.products[product].size.amount
    if size <= 2 * wanted and books.store.can_stand_in(product, books.lines[line].item) {
      candidates.push(Candidate { product, size })
    }
  }

  candidates.sort_by(each => (-each.size, books.store.products[each.product].price))
  Shortage { line, wanted, candidates }
}

// How many products could go into a replacement. That's none if they come to too little together.
pub fn Shortage.alternatives(self, free: Stock) -> Size {
  claim result == @products_free(free)

  if @has_option(free) { @candidates.count(each => free[each.product] > 0) } else { 0 }
}

pub spec fn Shortage.products_free(self, free: [Count]) -> Int {
  if 2 * @amount_free(free) < @wanted { return 0 }
  @candidates.sum(each => if (free.get(each.product) else 0) > 0 { 1 } else { 0 })
}

// How many products could be used, whether or not they have a free pack. A plan passes `new` those
// that were spare before any choice, so there it's the alternatives that the item began with.
pub fn Shortage.candidate_count(self) -> Size { @candidates.size }

pub spec fn Shortage.first_alternatives(self) -> Int { @candidates.size }

pub fn Shortage.can_use(self, product: Size) -> Bool {
  @candidates.any(each => each.product == product)
}

// Whether there's a free pack that this item could use, and `other` couldn't.
pub fn Shortage.has_more_choice_than(self, other: Shortage, free: Stock) -> Bool {
  @candidates.any(each => free[each.product] > 0 and not other.can_use(each.product))
}

// The amount in all the packs that could go into a replacement.
fn Shortage.supply(self, free: Stock) -> Int {
  @candidates.sum(each => free[each.product] * each.size)
}

// This is exact, with no search. A pack of half the amount or more is a replacement by itself, and
// smaller ones can be added one at a time without jumping from under half to over double.
pub fn Shortage.has_option(self, free: Stock) -> Bool {
  claim result == (2 * @amount_free(free) >= @wanted)

  2 * @supply(free) >= @wanted
}

pub spec fn Shortage.amount_free(self, free: [Count]) -> Int {
  @candidates.sum(each => (free.get(each.product) else 0) * each.size)
}

// Whether there would be a replacement if only this part of the amount were missing.
pub fn Shortage.has_option_for(self, part: measures.Amount, free: Stock) -> Bool {
  claim result == (2 * @amount_free_for(part, free) >= part)

  2 * @candidates.sum(each => if each.size <= 2 * part {
    free[each.product] * each.size
  } else {
    0
  }) >= part
}

pub spec fn Shortage.amount_free_for(self, part: Int, free: [Count]) -> Int {
  @candidates.sum(each => if each.size <= 2 * part {
    (free.get(each.product) else 0) * each.size
  } else {
    0
  })
}

// Some packs, and the amount that they hold.
pub data Basket { packs: Packs = Map(), amount: Int = 0 }

// The basket is made of the candidates, and its amount is right.
pub spec fn Shortage.is_source_of(self, basket: Basket) -> Bool {
  (every product, count in basket.packs {
    count >= 1 and @candidates.any(each => each.product == product)
  }) and basket.amount == basket.packs.entry_list().sum(pack => pack.value * @size_of(pack.key))
}

pub spec fn Shortage.is_replaced_by(self, basket: Basket) -> Bool {
  @is_source_of(basket) and @wanted <= 2 * basket.amount and basket.amount <= 2 * @wanted
}

fn Basket.count(self, candidate: Candidate) -> Count { @packs.get(candidate.product) else 0 }

// A negative `change` takes packs out.
fn Basket.add(edit self, candidate: Candidate, change: Int) {
  claim @amount == old @amount + change * candidate.size
  claim (@packs.get(candidate.product) else 0)
    == ((old @packs).get(candidate.product) else 0) + change
  claim every other: Size {
    other == candidate.product or @packs.get(other) == (old @packs).get(other)
  }

  claim every shortage: Shortage {
    if shortage.candidates.has(candidate) and shortage.is_source_of(old self) {
      shortage.is_source_of(self)
    }
  }

  if change == 0 { return }
  count = @count(candidate) + change
  if count == 0 {
    _ = @packs.swap_remove(candidate.product)
  } else {
    @packs[candidate.product] = count
  }

  @amount += change * candidate.size
  prove every shortage: Shortage {
    @packs.entry_list().sum(pack => pack.value * shortage.size_of(pack.key))
      == (old @packs).entry_list().sum(pack => pack.value * shortage.size_of(pack.key))
        + change * shortage.size_of(candidate.product)
  } by {
    map_sum_with(
      (old @packs).entry_list(),
      candidate.product,
      Count(count),
      pack => pack.value * shortage.size_of(pack.key),
    )
    map_sum_without(
      (old @packs).entry_list(),
      candidate.product,
      pack => pack.value * shortage.size_of(pack.key),
    )
  }
}

// Adds as much as fits in the missing amount, from the products that aren't in the basket yet.
fn Shortage.fill(self, edit basket: Basket, free: Stock) {
  proved require @is_draft(basket, free)

  claim @is_draft(basket, free)
  claim old basket.amount <= basket.amount <= max(@wanted, old basket.amount)

  // It takes all of every other product, unless one has a pack that no longer fits.
  claim @has_pack_over(@wanted - basket.amount, free)
    or basket.amount == old basket.amount + amount_besides(@candidates, (old basket).packs, free)

  for at, candidate in @candidates {
    invariant @is_draft(basket, free)
    invariant old basket.amount <= basket.amount <= max(@wanted, old basket.amount)
    invariant every later in at..@candidates.size {
      basket.packs.get(@candidates[later].product)
        == (old basket).packs.get(@candidates[later].product)
    }

    invariant @has_pack_over(@wanted - basket.amount, free)
      or basket.amount
        == old basket.amount + amount_besides(@candidates[..at], (old basket).packs, free)

    room = @wanted - basket.amount
    if candidate.size <= room and basket.count(candidate) == 0 {
      basket.add(candidate, min(room / candidate.size, free[candidate.product]))
    }
  }
}

// Adds the smallest pack that completes the missing amount, and takes out any that it makes
// needless. Returns false if there's no such pack.
fn Shortage.top_up(self, edit basket: Basket, free: Stock) -> Bool {
  proved require @is_draft(basket, free)

  claim @is_draft(basket, free)

  room = @wanted - basket.amount
  extra = @candidates
      .filter(each => each.size >= room and basket.count(each) < free[each.product])
      .min_by(each => each.size)
    else return false
  basket.add(extra, 1)
  for candidate in @candidates {
    invariant @is_draft(basket, free)

    surplus = basket.amount - @wanted
    if candidate.size <= surplus {
      basket.add(candidate, -min(surplus / candidate.size, basket.count(candidate)))
    }
  }

  true
}

// Using a pack or two fewer of one product can leave room for an exact fit, as in 400 + 2 × 300.
const counts_tried = 3

// Starts from each product in turn, and makes up the rest from the others. That isn't every
// combination, but it has a full one if any exists, and otherwise the largest. It may have repeats.
pub fn Shortage.quick_baskets(self, free: Stock) -> List<Basket> {
  claim every basket in result {
    @is_replaced_by(basket) and rules.is_within(basket.packs, free)
  }

  claim if @wanted > 0 and 2 * @amount_free(free) >= @wanted { not result.is_empty() }

  var found = List<Basket>()
  for at, lead in @candidates {
    invariant every each in found { @is_draft(each, free) }
    invariant @has_fair(found)
      or every earlier in @candidates[..at] { not @is_good_lead(earlier, free) }

    most = min(@wanted.ceil_div(lead.size), free[lead.product])
    for count in reverse max(most - counts_tried + 1, 1)..=most {
      invariant every each in found { @is_draft(each, free) }
      invariant @has_fair(found)
        or every earlier in @candidates[..at] { not @is_good_lead(earlier, free) }
      invariant @has_fair(found) or count >= most or not @is_good_lead(lead, free)

      var basket = Basket {}
      basket.add(lead, count)

      // A basket that's short is worth offering only if another pack would overfill it.
      if count == most or (count + 1) * lead.size > @wanted { found.push(basket) }
      if basket.amount >= @wanted { continue }

      prove amount_besides(@candidates, basket.packs, free)
          == @amount_free(free) - free[lead.product] * lead.size by {
        sum_differs_at(
          @candidates,
          at,
          each => (free.get(each.product) else 0) * each.size,
          each => if basket.packs.has(each.product) {
            0
          } else {
            (free.get(each.product) else 0) * each.size
          },
        )
      }

      @fill(edit basket, free)
      var topped_up = basket
      if basket.amount < @wanted and @top_up(edit topped_up, free) { found.push(topped_up) }
      if count == most or basket.amount + lead.size > @wanted { found.push(basket) }
    }
  }

  found.retain(basket => is_fair_amount(basket.amount, @wanted))
  found
}

fn Shortage.need(self, books: Ledger) -> Need {
  line = books.lines[@line]
  Need { amount: @wanted, packs: line.missing(), value: line.missing_value() }
}

pub fn Shortage.rank(self, books: Ledger, basket: Basket) -> Rank {
  totals = Totals {
    amount: basket.amount,
    price: books.store.price_of(basket.packs),
    packs: basket.packs.values().sum(count => Int(count)),
    products: basket.packs.size,
  }

  @need(books).rank(totals, books.charge_for(@line, basket.packs))
}

// The best mix that holds the whole amount, if it ranks above `to_beat`.
pub fn Shortage.better_whole_mix(self, books: Ledger, free: Stock, to_beat: Rank) -> Basket? {
  claim if result is some(mix) { @is_replaced_by(mix) and rules.is_within(mix.packs, free) }

  stocked = @candidates.filter(each => free[each.product] > 0)
  piles = stocked.map(each => Pile {
    size: each.size,
    price: books.store.products[each.product].price,
    count: free[each.product],
  })

  counts = try @need(books).best_mix(piles, to_beat)
  var basket = Basket {}
  for at, candidate in stocked {
    invariant @is_source_of(basket)

    basket.add(candidate, counts[at])
  }

  is_free = basket.packs.all((product, count) => count <= free[product])
  if not (is_free and is_fair_amount(basket.amount, @wanted)) {
    panic("the search found a mix that isn't a substitute")
  }

  basket
}

// The one replacement to suggest, of those that hold `at_least` this amount, or an empty basket if
// there's none. A whole mix matters here only if it beats every quick basket, even a short one, so
// that's the rank to beat. It lets the search stop soonest, and a plan asks this for every item.
pub fn Shortage.best(self, books: Ledger, free: Stock, at_least: Int) -> Basket {
  claim identical(result, Basket {})
    or (@is_replaced_by(result) and rules.is_within(result.packs, free))
  claim if at_least == 0 and @wanted > 0 and 2 * @amount_free(free) >= @wanted {
    @is_replaced_by(result)
  }

  quick = @quick_baskets(free)
      .filter(basket => basket.amount >= at_least)
      .min_by(basket => @rank(books, basket))
    else return Basket {}
  @better_whole_mix(books, free, @rank(books, quick)) else quick
}

// Up to `limit` different replacements for the picker to choose from, best first. She may want the
// whole amount even where a short basket ranks higher, so here a mix has only to beat the whole
// baskets.
pub fn Shortage.shortlist(self, books: Ledger, free: Stock, limit: Size) -> List<Basket> {
  claim every basket in result {
    @is_replaced_by(basket) and rules.is_within(basket.packs, free)
  }

  claim if limit > 0 and @wanted > 0 and 2 * @amount_free(free) >= @wanted { not result.is_empty() }

  var found = @quick_baskets(free)
  whole = found.filter(basket => basket.amount >= @wanted).map(basket => @rank(books, basket))
  if whole.min() is some(rank) and @better_whole_mix(books, free, rank) is some(mix) {
    found.push(mix)
  }

  var ranked = found.map(basket => (@rank(books, basket), basket)), best = List<Basket>()
  ranked.sort_by(((rank, _)) => rank)
  for (_, basket) in take ranked {
    if best.size == limit { break }
    best.push_unique(basket)
  }

  best
}
