# Notes

## Open questions about the spec
- **For rule 20, should an item that already has some of its packs be judged by just those that it's missing?** It's judged by its whole quantity, since rule 7 has to hold and the ticket doesn't change that part of it. Say Ann has 3 of her 4 Basmati, Bo has none of his 3, and one Plain is free. A fourth Basmati goes to Ann if she leaves first, though the Plain could replace her last pack and is too little for Bo. The alternative is to give it to Bo, and to change rule 7.

## Rules that must always hold
1. I never get a substitute that breaks a dietary restriction that I stated.
2. A substitute never raises my bill, and if I get less, I pay less.
3. No more packs are promised than are in the store.
4. Undoing a choice puts exactly its packs back, and the waiting suggestions are refreshed.
5. I'm warned before a choice takes another order's only option.
6. The slips and messages say what I chose, and a restart loses none of my choices unless I accept that.
7. The last packs of a product that I ordered, unless they're promised already, go to the orders with the fewest alternatives, and then to the earliest departures. Among those with none, the ones that couldn't have even a single pack replaced come first. After a start, I'm never waiting for a pack that's free.
8. Spare packs are held for the orders with the fewest alternatives. A refund is suggested for my item only if no substitute can be made once those whose turn comes before mine have theirs.
9. A restart never moves a pack that's set aside for my order to somebody else's.
10. A pack that's promised to me, as ordered or as a substitute, never goes to somebody else because they ordered later or ordered more.
11. Starting again with no file edited keeps every choice.
12. A start never drops a choice, or takes a pack off a slip, unless that's in its notice and I pressed Enter. An Enter that's typed just before the notice appears can count, as said below.
13. If I leave at that notice and put the files back, everything is as if I'd never made the edit.
14. Once an order has gone, nothing changes its packs, bill or message unless I bring it back, and its packs are never promised to anybody else.
15. Nothing that I do on the orders page or the shelf page drops a choice, or takes a pack off a slip, unless I was shown it and pressed Enter.
16. Taking an order's suggestions with a never changes a choice that I'd already made, or any other order's slip or message.
17. An item that a chooses for gets just what was suggested for it at that point.
18. Sending an order off never changes what another order is suggested.
19. A copy never overwrites the saved work of a round in another folder, even one that has taken its folder's name.
20. The last unpromised pack never goes to an item that could have a substitute, ahead of a waiting one that couldn't. As in rule 7, that's a substitute for its whole quantity.

## Other rules
- Diets are compared word for word, apart from case, and nothing is inferred: vegan doesn't imply vegetarian. So a misspelled diet, or one such as "no substitutes", leaves only a refund. What the customer ordered herself isn't checked against her diet.
- A substitute holds from half of what's missing to double.
- A substitute that costs more is still offered. The store covers the difference, with no ceiling, and the picker sees how much.
- For rule 7, an alternative is a product with packs to spare that suits the order, and isn't over double what was ordered. If those come to under half of it together, the order has none. A free pack counts even if somebody who ordered that product was refunded or given a substitute. A pack that was somebody's substitute before the start is an alternative for that item alone, and only if the shelf still has all that were promised.
- Rule 20 goes by the packs that are free once a start is over, including those of the choices that it drops. If the first share-out breaks it, the start is worked out again. Where each item would be left with no substitute if the other got the pack, both count as having none.
- An item could have a single pack replaced if it would have an alternative had it ordered just one. So a product that's over double one pack doesn't count, even if it could replace two.
- Promised packs aren't shared out again after an edit, since they may be in a bag. A new order, a new item or a raised quantity gets only packs that nobody has been promised, whatever its departure or alternatives, and the rest is a missing item like any other. Removing choices.json shares everything out afresh with no notice, and forgets the choices, the recounts and the gone orders.
- Packs that an undo frees are offered like any spare ones, even as the substitute for an item that ordered that very product. At the next start, recount or bringing back, they go first to the waiting items that ordered it, and never displace a choice. Nor do the packs of a dropped choice.
- Packs that an edit brings, by a higher count or because fewer are ordered, go by rule 7 to any item that's short of them, even one that has a choice. As many as a dropped choice names are first kept for that.
- The charge for a substitute is its shelf price, up to what the missing packs cost. If it holds less, that limit shrinks in proportion, rounded down.
- Substitutes are ranked by shortfall, which counts three times as much as surplus or the store's cost, and then by having few packs and few products. The cheaper one wins a tie.
- Spare packs are held first for the items with the fewest alternatives now, then for those that began with the fewest, before any order had a substitute, and then by departure. An order may move to its second choice if that gets another order more and itself no less. It doesn't always, even when that would serve another. No item is then suggested less than its best substitute from the packs that the earlier turns leave. Nor does a whole mix of its own packs and those held for nobody outrank its suggestion, within the limit in README.md.
- In the queue there are three warnings, and each needs a y, even on the suggestion: the choice takes another item's only option, leaves it with nothing because the rest is held for others, or leaves it with less. The other item may be in the same order.
- a asks before it takes another order's only option, and not about the lesser warnings. So it goes ahead if it takes the only option of an item in the same order, or if another order still has an option but is then suggested less, or a refund.
- What a did is said below the list of orders, until the selection moves, the page is left or the order is sent off. If a chooses for the item that's selected in the queue, that selection moves on to the next waiting item, as after Enter.
- On a screen of 80 by 24, offers that mix many products are cut short with an ellipsis, and can squeeze out the queue. The slip has them in full.
- An order with no rows in items.csv has no slip, and isn't reported unless it loses a pack or a choice by that.
- An order's slip says NOT READY, and it has no message, until all of its missing items have a choice. Undoing a choice withdraws the message from messages.txt, whether or not it has been sent.
- A choice that's exactly the missing packs of the ordered product has no "in place of" line on the slip, and the message says that it's sent "as you ordered", with its charge. If all of an order's choices are like that, the message says "we have everything" and doesn't apologize. It says that every substitute suits the diet only if there's some other substitute.
- A message doesn't say that it replaces an earlier one, since the program can't tell which were sent.
- The CSV files are read only at the start. A lower count, a changed price or diet, or a change in what the item itself is missing can drop a saved choice.
- A substitute is dropped when the size of any of its products, or of the missing one, has changed, but 1000 g for 1 kg is no change. A size drops no refund, and no pack that was set aside as ordered. A size that an older choices.json didn't record counts as unchanged.
- The notice counts an order's packs of a product together, as ordered and as substitutes. So a dropped substitute stays in the bag if the order now gets that pack as ordered. A dropped refund is listed too, with nothing to take out.
- The notice gives the names and sizes that the files have now, or else the order's number or the sku. Removed orders come first, and then the rest by departure.
- An Enter by itself that's pressed before the notice appears doesn't count. But Enter, typed after another key just before a start's notice appears, can accept it. Ctrl-C at a start's notice gives the same warning as q, and exits with 130.
- An earlier version left dropped choices in choices.json. Such a choice comes back if it fits, ahead of any waiting item that ordered its packs, but it displaces no other choice. Otherwise it's in the notice.
- If an edit leaves fewer packs than were promised, the substitutes give way first, and the oldest choices that still fit stay. Of the packs that were set aside as ordered, the orders that come last by rule 7 lose theirs first.
- If an order lists a product more than once, its rows with an unchanged quantity and price are matched with the earlier ones first, wherever they are, and the rest in the order that they come. The order keeps its packs so long as any of those rows asks for them.
- Only a ready order can be sent off. Its items leave the queue, u passes over its choices, and it's in no later share-out, warning or notice. No other order's slip changes.
- A gone order's slip has GONE as its second line. It's listed by the departure that it left with, and keeps its place among the orders that leave at the same time.
- Every round needs a new folder. A reused one carries over choices and gone orders, and can hide a new order that has an old number.
- An order is known by its number, so new rows under a gone order's number are edits to that order.
- A gone order's row in items.csv doesn't stop a start when its order or product is no longer listed. Bringing that order back is refused, with the line to mend.
- A gone order is "edited since it left" while its customer, departure, diet, or its items' skus, quantities or prices differ from those that it left with. The order of its rows or of its diet's words doesn't count, and nor does shelf.csv.
- An order that's brought back has its choices in their old places, for u and for which is oldest. Edits made meanwhile apply as at a start, so one that the files no longer have is removed. A pack that an undo freed meanwhile displaces none of its choices.
- Packs that an edit or a recount brought while an order was gone can replace its substitute when it's brought back, with the notice, if they're still free.
- `on_shelf` is the count before any order was picked. The store has that many less the packs that have gone, or none if it's less than those.
- A recount is a whole number from 0 to 100,000 less the packs that have gone, in digits alone. One that's refused is cleared, to be typed again. It does what that change of count would do at a start, and u doesn't undo it.
- A recount stands in for `on_shelf` until a start finds a different number there. It outlasts the product's row being removed and put back. The packs of an order that's brought back are added to it.
- Escape, or quitting, at the notice of a recount or of bringing an order back leaves everything as it was, and the exit is the usual one.
- If a save fails, the screen says so, the picker can go on, and it's tried again each second. Quitting with it unsaved exits with 1.
- After a crash, slips.txt and messages.txt may lag behind choices.json until the next start. That catches them up with no notice, since the picker made or accepted the change.
- Only one copy of the program can have a folder open.
- Invisible marks for the direction of text are left out of every cell, including the headings. A cell that's read can't hold a line break, a tab or another control character. The program names the line, and doesn't start.
- A count is at most 100,000, a price 10,000,000.00, and a pack 1,000 kg, 1,000 l or a million pieces. Prices have two decimal places and no currency sign.
