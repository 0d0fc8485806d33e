#!/usr/bin/env python3
"""Works through a large day in the built program, $PROGRAM, on a pseudo-terminal. Then it audits
the slips and messages against the input files, with none of the program's own code."""
import collections
import fcntl
import os
import pty
import random
import re
import select
import struct
import subprocess
import termios

ORDERS, RICES, OTHERS = 300, 40, 5000
DIETS = ["vegan", "gluten-free", "halal", "nut-free"]
rng = random.Random(1)

Product = collections.namedtuple("Product", "kind grams cents on_shelf suits")
Order = collections.namedtuple("Order", "diet items")


def some_diets(chance):
    return [diet for diet in DIETS if rng.random() < chance]


def make_day():
    """Every order wants the rice R, which has nearly run out, and ten other things."""
    shelf = {"R": Product("rice", 1000, 320, 12, DIETS)}
    for n in range(RICES):
        grams = rng.choice([125, 250, 454, 500, 750, 1000, 2000])
        shelf[f"R{n}"] = Product("rice", grams, rng.randint(50, 500), rng.randint(1, 20), some_diets(0.6))
    for n in range(OTHERS):
        shelf[f"X{n}"] = Product(f"kind {n // 10}", 500, 100, 0 if n % 50 == 0 else 9, some_diets(0.6))

    orders = {}
    for n in range(ORDERS):
        skus = ["R"] + [f"X{at}" for at in rng.sample(range(OTHERS), 10)]
        orders[str(n)] = Order(some_diets(0.2), {sku: rng.randint(1, 3) for sku in skus})
    return shelf, orders


def write_shelf(shelf):
    with open("shelf.csv", "w") as file:
        print("sku,name,kind,size,price,on_shelf,suits,aisle", file=file)
        for sku, each in shelf.items():
            print(sku, f"Brand {sku}", each.kind, f"{each.grams} g", each.cents / 100, each.on_shelf,
                  ";".join(each.suits), "4A", sep=",", file=file)


def write_orders(shelf, orders):
    with open("orders.csv", "w") as file, open("items.csv", "w") as items:
        print("order,customer,departs,diet", file=file)
        print("order,sku,quantity,price", file=items)
        for name, order in orders.items():
            departs = f"{rng.randint(8, 20)}:{rng.randint(0, 59):02}"
            print(name, f"Customer {name}", departs, ";".join(order.diet), sep=",", file=file)
            for sku, quantity in order.items.items():
                print(name, sku, quantity, shelf[sku].cents / 100, sep=",", file=items)


def pick(keys, first_page=b"Missing items", exit_code=0, then=None):
    """Starts the program, types the keys, and quits. Returns all that it wrote to the terminal.
    `then` is another page to wait for, and the keys to type there."""
    keyboard, terminal = pty.openpty()
    fcntl.ioctl(terminal, termios.TIOCSWINSZ, struct.pack("4H", 24, 80, 0, 0))
    program = subprocess.Popen([os.environ["PROGRAM"], "."], stdin=terminal, stdout=terminal,
                               stderr=terminal)
    os.close(terminal)
    try:
        screen = b""
        for page, typed in [(first_page, keys)] + ([then] if then else []):
            while page not in screen:
                assert select.select([keyboard], [], [], 60)[0], f"{page} didn't appear"
                screen += os.read(keyboard, 65536)
            os.write(keyboard, typed.encode())

        os.write(keyboard, b"q")
        try:
            while select.select([keyboard], [], [], 60)[0] and (output := os.read(keyboard, 65536)):
                screen += output
        except OSError:
            pass  # On Linux, this is how a read says that the program has closed the terminal.
        assert program.wait(10) == exit_code and b"panic" not in screen
        return screen
    finally:
        program.kill()


def read(name):
    with open(name, encoding="utf-8") as file:
        return file.read()


def audit(shelf, orders):
    picked, substitutes, messages = collections.Counter(), 0, read("messages.txt")
    as_ordered = collections.Counter()
    slips = read("slips.txt").strip().split("\n\n")
    assert len(slips) == ORDERS and not any("NOT READY" in slip for slip in slips)
    for slip in slips:
        name = re.match(r"ORDER (\d+)", slip)[1]
        order = orders[name]
        for sku, count, note in re.findall(r"\[ \] +4A +(\S+) +(\d+) ×.*\n( +in place of)?", slip):
            picked[sku] += int(count)
            if note:
                substitutes += 1
                assert set(order.diet) <= set(shelf[sku].suits), slip
            else:
                assert int(count) <= order.items[sku], slip
                as_ordered[sku] += int(count)

        bill = re.search(r"Bill: ([\d.]+)", slip)[1]
        assert int(bill.replace(".", "")) <= sum(shelf[sku].cents * n for sku, n in order.items.items()), slip
        told = re.search(rf"order {name} is out of stock.*?Your bill is \w+ (\d+\.\d\d)", messages, re.S)
        assert (told and told[1]) == (bill if "in place of" in slip or "Refunded" in slip else None), slip

    # Every pack that was ordered is on a slip as itself, unless the shelf has run out.
    asked = sum((collections.Counter(order.items) for order in orders.values()), collections.Counter())
    assert all(as_ordered[sku] == min(count, shelf[sku].on_shelf) for sku, count in asked.items())
    assert all(count <= shelf[sku].on_shelf for sku, count in picked.items())
    assert substitutes > 100, substitutes


shelf, orders = make_day()
write_shelf(shelf)
write_orders(shelf, orders)
pick("")
untouched = read("slips.txt")

# Choose at random, and then undo it all in a second run. The y answers any warning.
pick("".join(rng.choice(["\ry", "2y", "3y", "4y", "r", "\x1b[B"]) for _ in range(60)))
chosen = read("slips.txt")
assert chosen != untouched

# A delivery of other rices changes who has the fewest alternatives, and must change no slip.
for n in range(RICES):
    shelf[f"N{n}"] = Product("rice", 1000, 300, 1, ["vegan", "halal", "nut-free"])
write_shelf(shelf)
pick("")
assert read("slips.txt") == chosen
pick("u" * 60)
assert read("slips.txt") == untouched and read("messages.txt") == ""

# Starting afresh shows that the delivery did change who comes first.
os.remove("choices.json")
pick("")
afresh = read("slips.txt")
assert afresh != untouched

# Taking each order's suggestions with a saves just what Enter would on every item.
SAVED = ["choices.json", "slips.txt", "messages.txt"]
pick("\ry" * afresh.count("NOT READY"))
one_by_one = [read(name) for name in SAVED]
os.remove("choices.json")
pick("o" + "ay\x1b[B" * ORDERS)
assert [read(name) for name in SAVED] == one_by_one
audit(shelf, orders)
os.remove("choices.json")

pick("".join(rng.choice(["\ry", "2y\ry"]) for _ in range(afresh.count("NOT READY"))))
audit(shelf, orders)

# Half of the orders leave, which only puts GONE on their slips.
finished = [read(name) for name in SAVED]
pick("o" + "g\x1b[B\x1b[B" * (ORDERS // 2))
left = [slip for slip in read("slips.txt").split("\n\n") if "GONE" in slip]
assert len(left) == ORDERS // 2
assert [read("slips.txt").replace("GONE\n", ""), read("messages.txt")] == finished[1:]

# Plenty of R turns up. That waits for an Enter at the notice, and then reaches only the other half.
half_gone = [read(name) for name in SAVED]
pick("sc1000\r\r\r", then=(b"to accept", ""))
assert [read(name) for name in SAVED] == half_gone
pick("sc1000\r", then=(b"to accept", "\r"))
for slip in read("slips.txt").strip().split("\n\n"):
    name = re.match(r"ORDER (\d+)", slip)[1]
    assert slip in left or re.search(rf"4A +R +{orders[name].items['R']} ×", slip), slip
assert read("slips.txt").count("GONE") == len(left)

# Without that recount, bringing them all back is as if they'd never left.
with open("choices.json", "w", encoding="utf-8") as file:
    file.write(half_gone[0])
pick("o" + "gy\x1b[B\x1b[B" * (ORDERS // 2))
assert [read(name) for name in SAVED] == finished

# A late order for every product that's on a slip, which leaves before all the others, must change
# none of their slips or messages. Nor must starting again.
slips, messages = read("slips.txt"), read("messages.txt")
with open("orders.csv", "a") as file, open("items.csv", "a") as items:
    print("late,Late,0:00,", file=file)
    for sku in sorted(set(re.findall(r"\[ \] +4A +(\S+)", slips))):
        print("late", sku, 2, 1, sep=",", file=items)
for _ in range(2):
    pick("")
    late, others = read("slips.txt").split("\n\n", 1)
    assert "NOT READY" in late and others == slips and read("messages.txt") == messages

# With all the rows of items.csv lost, the notice has every pack and choice of the day. Leaving it
# changes nothing, and after Enter it's never shown again.
NOTICE = b"no longer fit"
before = [read(name) for name in SAVED]
os.rename("items.csv", "whole.csv")
with open("items.csv", "w") as items:
    print("order,sku,quantity,price", file=items)
assert b"mustn't be picked from" in pick("\x1b[6~" * 400, NOTICE, exit_code=1)
assert [read(name) for name in SAVED] == before

os.rename("items.csv", "empty.csv")
os.rename("whole.csv", "items.csv")
pick("")
assert [read(name) for name in SAVED] == before

os.rename("empty.csv", "items.csv")
pick("\r", NOTICE)
assert read("slips.txt") == "" and read("messages.txt") == ""
pick("")

# Every order is short of 3 kg, and has about as many mixes to weigh as are promised to be.
os.remove("choices.json")
shelf = {"R": Product("rice", 1000, 320, 0, DIETS)}
for n in range(8):
    shelf[f"R{n}"] = Product("rice", 250 + n, 100 + n, 12 * ORDERS, DIETS)
orders = {str(n): Order([], {"R": 3}) for n in range(ORDERS)}
write_shelf(shelf)
write_orders(shelf, orders)
pick("\r" * ORDERS)
audit(shelf, orders)
