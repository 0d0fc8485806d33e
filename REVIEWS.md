# Reviews

## 2027-01-08, of 78e4a78
Three bugs, each seen in the built program on a pseudo-terminal.

In the cases below, every product is rice in 1 kg packs unless a size is given. Ann leaves at 17:00, Bo at 18:00 and Cy at 19:00. They ordered Basmati at 3.00, and its `on_shelf` is 0.

### Bugs, worst first
**1. Sending one order off takes away another order's hold on scarce stock.**
- Input: 3 Plain at 2.00 (vegan), and 2 Pilau at 2.50 (suits nothing). Ann, Bo and Cy ordered two Basmati each, and only Cy is vegan. Press o, and then a and g on each order from the top.
- Right: Ann gets 2 Pilau, Bo 1 Plain and Cy 2 Plain, as is suggested at the start, and as happens if g isn't pressed. NOTES.md holds packs "for those that began with the fewest" alternatives before it goes by departure. Cy began with one, and Bo with two.
- Seen: once Ann has gone, Bo gets 2 Plain, and Cy gets half of his rice. There's no warning.
- With one Plain, one Pilau and one Basmati each, g on Ann turns Cy's suggestion from the Plain into a refund, and the Plain is suggested for Bo, with the only-option warning. That lasts through a restart, and bringing Ann back reverses it.

**2. A copy that's left open overwrites the next round's saved work.**
- Input: start on the folder `today`, with the shop above, and leave the program open. Rename that folder to `earlier`, and make a new `today` whose only order is Zed's, for one Basmati. Start a second copy there, and press Enter, o, g and q, so that Zed has gone with a Plain. Then press Enter in the first copy.
- Right: the first copy saves to the folder that it opened, or says that it can't, or else the second is refused. NOTES.md says that only one copy can have a folder open, and that no choice or gone order is lost (rules 6 and 14).
- Seen: the first copy replaces the new folder's saved files with the old round's, and both copies exit with 0 and no warning. Its latest choice isn't in `earlier`. The next start's notice names only the old round's orders. Zed is waiting again, and the pack that left with him is offered again.

**3. An order doesn't move to its second choice, so another is refunded though everybody could be served in full.**
- Input: 2 Small of 500 g at 1.00 (vegan; halal), 3 Jasmine at 3.00 (vegan; kosher), 2 Pilau at 2.00 (kosher), and 3 Plain at 2.00 (vegan; halal; kosher). Ann is kosher, Bo halal and Cy vegan, and each ordered three Basmati. Press o, and a on each order from the top.
- Right: all three get 3 kg. NOTES.md says "An order moves to its second choice if that gets another order more and itself no less." Ann alone has to move, to 2 Pilau and 1 Jasmine, which leaves Cy 2 Jasmine and 2 Small. Pressing 3, Enter and Enter in the queue also serves them all.
- Seen: Ann gets 3 Jasmine with no warning. Bo's 3 Plain then takes Cy's only option, and after y, Cy is refunded, with both Pilau and both Small still free.
- It's rare, and README.md does say that the share-out may not be the best. Of 12,000 generated small shops, 4 suggested a refund that one order's move would have avoided.

### For the owner to decide
Each of these was tried. They look deliberate or can't easily be helped, but could hurt somebody.
- **a skips the lesser warnings** (open in NOTES.md). There's one each of Plain (halal; vegan), Tiny 250 g (halal), and Brown and Wild 500 g (both kosher; vegan). The diets are as in bug 3, with one Basmati each. Ann's suggestion is marked "leaves Bo with nothing", but a takes it unasked, and Bo's becomes a refund. Nor does a ask when two items of one order need the same pack.
- **a does ask about another order's only option** (also open there), which the ticket doesn't mention. In the sample it asks once in 13 orders. That fits SPEC.md.
- **a doesn't show what the store pays,** which has no ceiling. It gave a 90.00 pack for a 3.00 one. Only the queue shows "store 87.00".
- **Half can be suggested while enough is free.** For a missing 1 kg, one 500 g pack at 1.00 ranks above a 2 kg pack at 8.00.
- **A pack that an undo frees doesn't go straight to a late order that asked for it.** Bo's message then says "In place of 1 × 1 kg Plain (2.00), we're sending 1 × 1 kg Plain (2.00)." If Plain doesn't list his diet, he's refunded while the very pack that he ordered is free.
- **A message can change with no notice, and doesn't say that it replaces one.** Changing an in-stock item's price in items.csv from 2.00 to 20.00 turned "Your bill is now 2.00" into "Your bill is now 20.00, down from 23.00."
- **A file that's cut inside its last cell is taken as whole.** With orders.csv cut from `vegan; nut-free` to `vegan`, a product that isn't nut-free was suggested.
- **Removing choices.json forgets the gone orders** with no notice, so their packs are offered again.
- **At 80 by 24, long mixed offers hide every row of the queue,** and three of them were cut to the same list of packs.
- **Links.** A shelf.csv that links out of the folder is refused, with a message about package.stet that a picker can't act on. A slips.txt that links to items.csv overwrites it.

### Tried, with no bug found
- 900 generated rounds of 30 steps: choices, a, undo, sending off, bringing back, recounts, edits, kills and restarts. After each step the slips were checked for diets, bills, stock, gone orders, losses with no notice, and a's two numbers.
- Repeated and blank headings, short and long rows, open quotes, CR and CR LF, a byte-order mark, names in other scripts, and the limits of prices, counts and times.
- An empty or cut choices.json, a second copy (also through a link), a save that fails and recovers, a closed terminal, and the program piped into itself.
- Other keys and pasted lines in dialogs, terminals down to 1 by 1, and an order of 80 items.
- 5,000 orders with 105,000 items, all short of one rice: 1.9 s to start, 0.5 s for Enter and 2.6 s for a.
