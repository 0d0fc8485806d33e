# Notes

## Open questions about the spec
- **What if the only substitutes cost more?** Smaller packs nearly always do. They're still offered, the customer pays no more than before, and the store covers the difference. The picker sees how much, and there's no ceiling on it.
- **Who gets the last packs of a product that several customers ordered?** First those with the fewest alternatives, and then the earliest departure. An alternative is a product that the order could have in its place.
- **How far from the ordered amount may a substitute be?** From half of what's missing to double.

## Rules that must always hold
1. I never get a substitute that breaks a dietary restriction that I stated.
2. A substitute never raises my bill, and if I get less, I pay less.
3. No more packs are promised than are on the shelf.
4. Undoing a choice puts exactly its packs back, and the waiting suggestions are refreshed.
5. I'm warned before a choice takes another order's only option.
6. The slips and messages say what I chose, and a restart loses none of my choices.
