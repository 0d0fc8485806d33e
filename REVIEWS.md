# Reviews
Bugs 1, 2, 4 and 5 have since been fixed, and so has the message that had Plain in place of Plain. Bugs 3 and 6, and the reuse of a folder, stay as limits in README.md.

## 2027-01-08, of 78e4a78
Three bugs, each seen in the built program on a pseudo-terminal.

In the cases below, every product is rice in 1 kg packs unless a size is given. Ann leaves at 17:00, Bo at 18:00 and Cy at 19:00. They ordered Basmati at 3.00, and its `on_shelf` is 0.

### Bugs, worst first
**1. Sending one order off takes away another order's hold on scarce stock.**
- Input: 3 Plain at 2.00 (vegan), and 2 Pilau at 2.50 (suits nothing). Ann, Bo and Cy ordered two Basmati each, and only Cy is vegan. Press o, and then a and g on each order from the top.
- Right: Ann gets 2 Pilau, Bo 1 Plain and Cy 2 Plain, as is suggested at the start, and as happens if g isn't pressed. NOTES.md holds packs "for those that began with the fewest" alternatives before it goes by departure. Cy began with one, and Bo with two.
- Seen: once Ann has gone, Bo gets 2 Plain, and Cy gets half of his rice. There's no warning.
- With one Plain, one Pilau and one Basmati each, g on Ann turns Cy's suggestion from the Plain into a refund, and the Plain is suggested for Bo, with the only-option warning. That lasts through a restart, and bringing Ann back reverses it.

**2. A copy that's left open overwrites the next round's saved work.**
- Input: start on the folder `today`, with the shop above, and leave the program open. Rename that folder to `earlier`, and make a new `today` whose only order is Zed's, for one Basmati. Start a second copy there, and press Enter, o, g and q, so that Zed has gone with a Plain. Then press Enter in the first copy.
- Right: the first copy saves to the folder that it opened, or says that it can't, or else the second is refused. NOTES.md says that only one copy can have a folder open, and that no choice or gone order is lost (rules 6 and 14).
- Seen: the first copy replaces the new folder's saved files with the old round's, and both copies exit with 0 and no warning. Its latest choice isn't in `earlier`. The next start's notice names only the old round's orders. Zed is waiting again, and the pack that left with him is offered again.

**3. An order doesn't move to its second choice, so another is refunded though everybody could be served in full.**
- Input: 2 Small of 500 g at 1.00 (vegan; halal), 3 Jasmine at 3.00 (vegan; kosher), 2 Pilau at 2.00 (kosher), and 3 Plain at 2.00 (vegan; halal; kosher). Ann is kosher, Bo halal and Cy vegan, and each ordered three Basmati. Press o, and a on each order from the top.
- Right: all three get 3 kg. NOTES.md says "An order moves to its second choice if that gets another order more and itself no less." Ann alone has to move, to 2 Pilau and 1 Jasmine, which leaves Cy 2 Jasmine and 2 Small. Pressing 3, Enter and Enter in the queue also serves them all.
- Seen: Ann gets 3 Jasmine with no warning. Bo's 3 Plain then takes Cy's only option, and after y, Cy is refunded, with both Pilau and both Small still free.
- It's rare, and README.md does say that the share-out may not be the best. Of 12,000 generated small shops, 4 suggested a refund that one order's move would have avoided.

### For the owner to decide
Each of these was tried. They look deliberate or can't easily be helped, but could hurt somebody.
- **a skips the lesser warnings** (open in NOTES.md). There's one each of Plain (halal; vegan), Tiny 250 g (halal), and Brown and Wild 500 g (both kosher; vegan). The diets are as in bug 3, with one Basmati each. Ann's suggestion is marked "leaves Bo with nothing", but a takes it unasked, and Bo's becomes a refund. Nor does a ask when two items of one order need the same pack.
- **a does ask about another order's only option** (also open there), which the ticket doesn't mention. In the sample it asks once in 13 orders. That fits SPEC.md.
- **a doesn't show what the store pays,** which has no ceiling. It gave a 90.00 pack for a 3.00 one. Only the queue shows "store 87.00".
- **Half can be suggested while enough is free.** For a missing 1 kg, one 500 g pack at 1.00 ranks above a 2 kg pack at 8.00.
- **A pack that an undo frees doesn't go straight to a late order that asked for it.** Bo's message then says "In place of 1 × 1 kg Plain (2.00), we're sending 1 × 1 kg Plain (2.00)." If Plain doesn't list his diet, he's refunded while the very pack that he ordered is free.
- **A message can change with no notice, and doesn't say that it replaces one.** Changing an in-stock item's price in items.csv from 2.00 to 20.00 turned "Your bill is now 2.00" into "Your bill is now 20.00, down from 23.00."
- **A file that's cut inside its last cell is taken as whole.** With orders.csv cut from `vegan; nut-free` to `vegan`, a product that isn't nut-free was suggested.
- **Removing choices.json forgets the gone orders** with no notice, so their packs are offered again.
- **At 80 by 24, long mixed offers hide every row of the queue,** and three of them were cut to the same list of packs.
- **Links.** A shelf.csv that links out of the folder is refused, with a message about package.stet that a picker can't act on. A slips.txt that links to items.csv overwrites it.

### Tried, with no bug found
- 900 generated rounds of 30 steps: choices, a, undo, sending off, bringing back, recounts, edits, kills and restarts. After each step the slips were checked for diets, bills, stock, gone orders, losses with no notice, and a's two numbers.
- Repeated and blank headings, short and long rows, open quotes, CR and CR LF, a byte-order mark, names in other scripts, and the limits of prices, counts and times.
- An empty or cut choices.json, a second copy (also through a link), a save that fails and recovers, a closed terminal, and the program piped into itself.
- Other keys and pasted lines in dialogs, terminals down to 1 by 1, and an order of 80 items.
- 5,000 orders with 105,000 items, all short of one rice: 1.9 s to start, 0.5 s for Enter and 2.6 s for a.

## 2027-01-08, a second review, of e111ace
Three more bugs, each seen in the built program on a pseudo-terminal. The code hasn't changed, so bugs 1 to 3 stand, and the numbers carry on from them. The cases have the same defaults as above.

### Bugs, worst first
**4. The best combination of smaller packs isn't offered, so a customer gets half, or she and the store both pay more.**
- Input: 2 Plain and 2 Brown, both 500 g at 1.00, and 5 Wild at 14.00. The only order is Ann's, for two Basmati, with no diet. Press Enter.
- Right: 2 Plain and 2 Brown, which is exactly 2 kg for 4.00. It has no shortfall, surplus or cost to the store, so it's first by the ranking in NOTES.md, which also says that no item is "suggested less than its best substitute".
- Seen: Ann gets 2 Plain, which is half of her rice, and both Brown stay free. The right mix isn't among the four offers, so the picker can't choose it. The two full offers each cost the store 10.00.
- With Wild at 9.00, the suggestion is 1 Wild and 2 Plain. Ann pays 6.00 and the store 5.00, and the right mix still isn't offered.
- I generated 4,000 one-order shops, with 4 to 8 rices at 1.50 to 6.00 a kilo. In 137, the suggestion had a surplus or a cost to the store, though a better-ranked mix had neither. None of those 137 was short.

**5. The last pack goes to an order that has an alternative, and one that has none is left with a refund.**
- Input: 1 Plain at 2.00 (vegan). Ann is vegan and Cy kosher, with one Basmati each. Press Enter, which gives Ann the Plain, and q. Add a late order of Bo's for one Plain, and start again. Refund Bo with r, and undo Ann's choice. The Plain is free, and is suggested for her again. Then recount Basmati as 1.
- Right: Cy gets the Basmati, and Ann can have the Plain, as happens without Bo's order. Rule 7 gives the last packs to the orders with the fewest alternatives, and Ann has one while Cy has none. NOTES.md says that packs which an undo frees are offered like any spare ones.
- Seen: Ann gets the Basmati, with no notice or warning. Cy's only choice is a refund, and the Plain stays free. u doesn't undo a recount.
- It happens with a lower count too. Ann and Cy each had a Basmati, and a cancelled order freed the Plain after Bo's refund. A recount from 2 to 1 then said to take out Cy's pack, and not Ann's.

**6. An Enter that's typed just before a start's notice accepts it, if another key comes first.**
- Input: 4 Plain at 2.00, and Ann's one Basmati. Press Enter and q, and change Plain's price to 20.00. Start again, and 50 ms later, while the screen is still blank, send Down and Enter.
- Right: the notice waits. NOTES.md says "An Enter that's pressed before the notice appears doesn't count", and rule 12 that nothing is dropped until she's been shown it.
- Seen: the edit is applied and saved at once, and Ann's choice is gone for good, in 5 runs of 5. So it is with o or a space in place of Down.
- It's unlikely by hand, since the window is about 100 ms. Keys that were sent earlier than that, and Enter alone, were ignored as they should be.

### For the owner to decide
Each of these was tried, and none is in the list above.
- **Reusing a folder for the next round mixes the two, if order numbers repeat.** With new customers and a new date, there was no notice, and the heading said "All done". The new order 1 had the old one's refund, and a message, with four suitable packs free. The new order 2 had no slip, and was in no list, as the old one had gone. The only sign was "edited since it left" beside the old customer.
- **The notice never says what to put in a bag.** When a recount found Ann's refunded Basmati, it said "nothing to take out". Her order stayed ready, her bill went back to 3.00, and g sent it off. Her message, with its bill of 0.00, was withdrawn, and none corrects it.
- **A changed size shrinks what was ordered, at the old price.** With Pilau edited from 1 kg to 500 g, Bo's slip had 500 g for the same 2.50, with no notice or message.
- **A late order takes a waiting item's only option, with no warning** (README.md names this). Bo, with no diet, got the one Plain that was held for a vegan, while 5 Pilau were free.
- **Two rows for one product are replaced separately.** With one 2 kg pack at 4.00, two rows of one Basmati got that pack for 3.00, and a refund as well. One row of two got it for 4.00.
- **A save that fails at the start stops the program,** though NOTES.md says that the picker can go on when a save fails. It exited with 1 when only messages.txt couldn't be written.
- **An order with no rows in items.csv appears nowhere,** so a customer whose rows were lost before the first start gets nothing, unnoticed.
- **At 80 columns, rows can look alike.** The shelf page cut the sizes off three packs of one long-named rice, and the orders page showed two order numbers as `WEB-2027-01-0…`. Also, a slip lists aisle A10 before A2.

### Tried, with no bug found
- 600 generated rounds of 14 steps, whose orders often list a product twice. A restart, or shuffling the rows of all three files, lost nothing. A recount gave the same slips as that edit to shelf.csv. Sending an order off and bringing it back changed no slip or choice, and a new order or item changed no other order's slip.
- 100 folders saved by each of the five earlier formats of choices.json. Four formats carried on with the same picks and bills. With the very first, which has no record of the packs set aside, 4 folders differed or had a notice.
- Keys typed ahead of a recount's notice, the mouse and Tab in the recount dialog, and bringing back the last order after its rows were removed.
- SIGTERM, SIGHUP and SIGINT, odd folder names, and that NOT SAVED and a warning still show on a crowded screen.
- Windows-1252, UTF-16, semicolons, a row of empty cells, and an unquoted comma in a diet. Each is refused, naming the file.
- 2,000 orders, half with a diet, competing for 40 scarce rices: about 0.5 s to start, and under 0.4 s for a key.
