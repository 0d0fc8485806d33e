# Notes

## Open questions about the spec
- **What if the only substitutes cost more?** Smaller packs nearly always do. They're still offered, the customer pays no more than before, and the store covers the difference. The picker sees how much, and there's no ceiling on it.
- **Who gets the last packs of a product that several customers ordered?** First those with the fewest alternatives, and then the earliest departure. An alternative is a product with packs to spare that suits the order, and isn't over double what was ordered. If those come to under half of it together, the order has none.
- **Should the last packs be shared out again when the files are edited?** They aren't, since a pack that's on a slip may already be in its bag. So an order that's added later gets only packs that nobody has yet, however few its alternatives. Removing choices.json shares everything out afresh, and forgets the choices.
- **How far from the ordered amount may a substitute be?** From half of what's missing to double.

## Rules that must always hold
1. I never get a substitute that breaks a dietary restriction that I stated.
2. A substitute never raises my bill, and if I get less, I pay less.
3. No more packs are promised than are on the shelf.
4. Undoing a choice puts exactly its packs back, and the waiting suggestions are refreshed.
5. I'm warned before a choice takes another order's only option.
6. The slips and messages say what I chose, and a restart loses none of my choices.
7. The last packs of a product that I ordered, unless they're set aside already, go to the orders with the fewest alternatives, and then to the earliest departures. I'm never short of a pack that nobody else ordered.
8. Spare packs are held for the orders with the fewest alternatives. A refund is suggested for my item only if no substitute can be made once those whose turn comes before mine have theirs.
9. A restart never moves a pack that's set aside for my order to somebody else's.

## Other rules
- Diets are compared word for word, apart from case, and nothing is inferred: vegan doesn't imply vegetarian. So a misspelled diet, or one such as "no substitutes", leaves only a refund. What the customer ordered herself isn't checked against her diet.
- The charge for a substitute is its shelf price, up to what the missing packs cost. If it holds less, that limit shrinks in proportion, rounded down.
- Substitutes are ranked by shortfall, which counts three times as much as surplus or the store's cost, and then by having few packs and few products. The cheaper one wins a tie.
- Spare packs are held first for the items with the fewest alternatives now, then for those that began with the fewest, and then by departure. An order moves to its second choice if that gets another order more and itself no less. If that leaves an item with nothing while a later one holds packs that would do for it, the earlier one gets them.
- There are three warnings, and each needs a y, even on the suggestion: the choice takes another item's only option, leaves it with nothing because the rest is held for others, or leaves it with less.
- An order's slip says NOT READY, and it has no message, until all of its missing items have a choice. Undoing a choice withdraws the message from messages.txt, whether or not it has been sent.
- The CSV files are read only at the start. A saved choice that no longer fits them, or whose charge would change, is dropped, and the picker is told. It stays in choices.json until the next choice or undo.
- If an edit leaves fewer packs than were set aside, the orders with the most alternatives lose theirs first, and then the latest departures.
- If a save fails, the screen says so, the picker can go on, and it's tried again each second. Quitting with it unsaved exits with 1.
- After a crash, slips.txt and messages.txt may lag behind choices.json until the next start.
- Only one copy of the program can have a folder open.
- A count is at most 100,000, a price 10,000,000.00, and a pack 1,000 kg, 1,000 l or a million pieces. Prices have two decimal places and no currency sign.
