# Notes

## Rules that must always hold
1. I never get a substitute that breaks a dietary restriction that I stated.
2. A substitute never raises my bill, and if I get less, I pay less.
3. No more packs are promised than are in the store.
4. Undoing a choice puts exactly its packs back, and the waiting suggestions are refreshed.
5. I'm warned before a choice takes another order's only option.
6. The slips and messages say what I chose.
7. The last unpromised packs of a product that I ordered go to the items with the fewest alternatives for their whole quantity, and then to the earliest departures. So one never goes to an item that could have a substitute, ahead of a waiting one that couldn't. Among those with none, the ones that couldn't have even a single pack replaced come first. After a start, I'm never waiting for a pack that's free.
8. Spare packs are held for the orders with the fewest alternatives. A refund is suggested for my item only if no substitute can be made once those whose turn comes before mine have theirs.
9. A pack that's promised to me, as ordered or as a substitute, never goes to somebody else because the program was restarted, or because they ordered later or ordered more.
10. Nothing drops a choice, or takes a pack off a slip, unless a notice showed me that and I pressed Enter, within the limit in README.md. That goes for a start, the orders page and the shelf page. Starting again with no file edited keeps every choice.
11. If I leave a notice without pressing Enter, and put back any files that I edited, everything is as if I'd never made the change.
12. Once an order has gone, nothing changes its packs, bill or message unless I bring it back, and its packs are never promised to anybody else. Its leaving changes no other order's slip or suggestion.
13. Taking an order's suggestions with a gives each item just what's suggested for it at that point. It never changes a choice that I'd already made, or any other order's slip or message.
14. Only one copy of the program can have a folder open, and it never overwrites the saved work of a round in another folder, even one that has taken its folder's name.

## Other rules

### Substitutes and suggestions
- Diets are compared word for word, apart from case, and nothing is inferred: vegan doesn't imply vegetarian. So a misspelled diet, or one such as "no substitutes", leaves only a refund. What the customer ordered herself isn't checked against her diet.
- The charge for a substitute is its shelf price, up to what the missing packs cost. If it holds less, that limit shrinks in proportion, rounded down. The store covers the rest, with no ceiling.
- Substitutes are ranked by shortfall, which counts three times as much as surplus or the store's cost, and then by having few packs and few products. The cheaper one wins a tie.
- For rule 8, items take their turns by the fewest alternatives now, then by the fewest that they began with, before any order had a substitute, and then by departure. An order may move to its second choice if that gets another order more and itself no less. No item is then suggested less than its best substitute from the packs that the earlier turns leave. Nor does a whole mix of its own packs and those held for nobody outrank its suggestion, within the limit in README.md.
- In the queue there are three warnings, and each needs a y, even on the suggestion: the choice takes another item's only option, leaves it with nothing because the rest is held for others, or leaves it with less. The other item may be in the same order.
- a goes through an order's waiting items in the queue's order, and u undoes its choices one at a time. It doesn't ask about the lesser warnings, or about the only option of an item in the same order. If it does ask, y takes all of the suggestions, and n takes none.
- What a did is said below the list of orders, until the selection moves, the page is left or the order is sent off. If a chooses for the item that's selected in the queue, that selection moves on to the next waiting item, as after Enter.
- On a screen of 80 by 24, offers that mix many products are cut short with an ellipsis, and can squeeze out the queue. The slip has them in full.

### Who gets the packs that were ordered
- For rule 7, an alternative is a product with packs to spare that suits the order, and isn't over double what was ordered. If those come to under half of it together, the item has none. It could have a single pack replaced if it would have an alternative had it ordered just one.
- An item is judged by its whole quantity, even if it already has some of its packs. In its turn it takes all that it ordered, so one customer can be refunded where a different split would have served everybody.
- Rule 7 goes by the packs that are free once a start is over, including those of the choices that it drops, and those that somebody was refunded for. A pack that was somebody's substitute before the start, and still is, is an alternative for that item alone, and only if the shelf still has all that were promised. Where each of two items would be left with no substitute if the other got the pack, both count as having none.
- A new order, a new item or a raised quantity gets only packs that nobody has been promised, whatever its departure or alternatives. The rest is a missing item like any other.
- Packs that an undo frees are offered like any spare ones, even as the substitute for an item that ordered that very product. At the next start, recount or bringing back, they go first to the waiting items that ordered it, and never displace a choice. Nor do the packs of a dropped choice.
- Packs that an edit brings, by a higher count or because fewer are ordered, go by rule 7 to any item that's short of them, even one that has a choice. As many as a dropped choice names are first kept for that.
- If an edit leaves fewer packs than were promised, the substitutes give way first, and the oldest choices that still fit stay. Of the packs that were set aside as ordered, the orders that come last by rule 7 lose theirs first.

### Slips and messages
- An order with no rows in items.csv has no slip, isn't on the orders page, and isn't reported unless it loses a pack or a choice by that.
- Undoing a choice withdraws the order's message from messages.txt, whether or not it has been sent. The next one doesn't say that it replaces it, since the program can't tell which were sent.
- A choice that's exactly the missing packs of the ordered product has no "in place of" line on the slip, and the message says that it's sent "as you ordered", with its charge. If all of an order's choices are like that, the message says "we have everything" and doesn't apologize. It says that every substitute suits the diet only if there's some other substitute.

### Edits and the notice
- A lower count, a changed price or diet, or a change in what the item itself is missing can drop a saved choice.
- A substitute is dropped when the size of any of its products, or of the missing one, has changed, but 1000 g for 1 kg is no change. A size drops no refund, and no pack that was set aside as ordered.
- If an order lists a product more than once, its rows with an unchanged quantity and price are matched with the earlier ones first, wherever they are, and the rest in the order that they come. The order keeps its packs so long as any of those rows asks for them.
- The notice counts an order's packs of a product together, as ordered and as substitutes. So a dropped substitute stays in the bag if the order now gets that pack as ordered. A dropped refund is listed too, with nothing to take out.
- The notice gives the names and sizes that the files have now, or else the order's number or the sku. Removed orders come first, and then the rest by departure.
- An Enter by itself that's pressed before a notice appears doesn't count.
- Leaving a start's notice warns that the slips are out of date, and exits with 1 after q, or 130 after Ctrl-C. Quitting at the notice of a recount or of bringing an order back has the usual exit.
- A size that an older choices.json didn't record counts as unchanged. A dropped choice that an earlier version left in that file comes back if it fits, ahead of any waiting item that ordered its packs, but it displaces no other choice. Otherwise it's in the notice.

### Gone orders and recounts
- A gone order's items leave the queue, u passes over its choices, and it's in no later share-out, warning or notice.
- A gone order's slip has GONE as its second line. It's listed by the departure that it left with, and keeps its place among the orders that leave at the same time.
- An order is known by its number, so new rows under a gone order's number are edits to that order. It's marked "edited since it left" while its customer, departure, diet, or its items' skus, quantities or prices differ from those that it left with. The order of its rows or of its diet's words doesn't count, and nor does shelf.csv.
- A gone order's row in items.csv doesn't stop a start when its order or product is no longer listed. Bringing that order back is refused, with the line to mend.
- An order that's brought back has its choices in their old places, for u and for which is oldest. Edits made meanwhile apply as at a start, so an order that the files no longer have is removed. Packs that an edit or a recount brought meanwhile can replace its substitute, with the notice, if they're still free. A pack that an undo freed can't.
- The store has `on_shelf` less the packs that have gone, or none if more than that have gone.
- A recount is a whole number from 0 to 100,000 less the packs that have gone, in digits alone. One that's refused is cleared, to be typed again.
- A recount stands in for `on_shelf` until a start finds a different number there. It outlasts the product's row being removed and put back. The packs of an order that's brought back are added to it.

### Reading and saving
- If the save that begins a start fails, the program says why and exits with 1. If any later save fails, including the one after a start's notice, the screen says so, the picker can go on, and it's tried again each second. Quitting with it unsaved exits with 1.
- After a crash, slips.txt and messages.txt may lag behind choices.json until the next start. That catches them up with no notice, since the picker made or accepted the change.
- Invisible marks for the direction of text are left out of every cell, including the headings. A cell that's read can't hold a line break, a tab or another control character. The program names the line, and doesn't start.
- A count is at most 100,000, a price 10,000,000.00, and a pack 1,000 kg, 1,000 l or a million pieces. Prices have two decimal places and no currency sign.
