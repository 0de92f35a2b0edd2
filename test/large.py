#!/usr/bin/env python3
"""Runs ledgers far larger than a family's through the built program, $PROGRAM, and compares every
interest and verdict with Python's own fractions. It also redoes the printed working, as a payer
would."""
import functools
import math
import os
import random
import re
import subprocess
from collections import Counter
from fractions import Fraction

HEADING = """\
tract A: 160 acres, first owner P0
tract B: 78.75 acres, first owner P0
tract C: 40 acres, first owner P0
well One: 160 acres; all of A at 1/8
well Two: 80 acres; all of B at 3/16
well Three: 640 acres; 80 acres of A at 1/8; all of B at 3/16; all of C at 15%
"""
# Each tract's part of each well's acres, and the well's rate for it.
WELLS = {
    "One": {"A": (Fraction(1), Fraction(1, 8))},
    "Two": {"B": (Fraction(315, 320), Fraction(3, 16))},
    "Three": {
        "A": (Fraction(80, 640), Fraction(1, 8)),
        "B": (Fraction(315, 2560), Fraction(3, 16)),
        "C": (Fraction(40, 640), Fraction(15, 100)),
    },
}
# A share is a Counter of its parts by their rates, and this stands for the well's.
UNLEASED = 0
SUM = r"(?:(\S+)(?: - (\S+))?(?: \+ (\S+))? = )?(\S+)$"


def generations(rng, count):
    """Estates that split among new heirs, which makes many owners with short fractions."""
    living, born = [0], 1
    for _ in range(count):
        heirs = list(range(born, born + rng.randint(1, 4)))
        born += len(heirs)
        yield "ABC", living.pop(rng.randrange(len(living))), 1, heirs
        living += heirs


def trading(rng, count):
    """Sales back and forth among a few owners, which makes fractions with hundreds of digits."""
    yield "ABC", 0, 1, list(range(12))
    for _ in range(count):
        yield rng.choice("ABC"), rng.randrange(12), rng.randint(2, 97), [rng.randrange(12)]


def buyout(count):
    """Many heirs sell to one buyer, who gets a part for each rate that they leased at."""
    yield "ABC", 0, 1, list(range(1, count + 1))
    for heir in range(1, count + 1):
        yield "ABC", heir, 2, [0]


def follow(rng, transfers, lease_rates, shares, date):
    """Changes the shares, and returns the ledger's lines. With `lease_rates`, about one giver in three signs a lease first."""
    lines = []
    for tracts, giver, bottom, receivers in transfers:
        start = f"{date} in {', '.join(tracts)}: P{giver}"
        if lease_rates and len(lines) > 0 and rng.randrange(3) == 0:
            rate = rng.choice(lease_rates)
            lines.append(f"{start} leases at {rate}")
            for held in (shares[tract] for tract in tracts):
                held[giver] = Counter({rate: sum(held[giver].values())})

        names = ", ".join(f"P{receiver}" for receiver in receivers)
        lines.append(f"{start} conveys 1/{bottom} of share to {names}" + (f" by deed{len(lines)}" if len(lines) % 2 else ""))
        for held in (shares[tract] for tract in tracts):
            for rate, part in list(held[giver].items()):
                held[giver][rate] -= part / bottom
                for receiver in receivers:
                    held.setdefault(receiver, Counter())[rate] += part / bottom / len(receivers)
    return lines


@functools.cache
def number(text):
    """Reads 3/4 or 78 3/4, which has to be in lowest terms."""
    terms = text.split()
    assert all(str(Fraction(term)) == term for term in terms), text
    return sum(map(Fraction, terms))


def redo_chain(chain):
    """Checks that each sum in a chain of title is true, and follows from the lines above it."""
    heading, *steps = re.split(r"^  \d.*, line \d+: ", chain, flags=re.M)
    shares = {re.search(r"First owner: (\w+)", heading)[1]: Fraction(1)}
    parts = {name: {UNLEASED: share} for name, share in shares.items()}
    for step in steps:
        giver, gains = step.split()[0], {}
        if lease := re.fullmatch(rf"{giver} leases at (\S+)\n      {giver} holds (\S+), all at \1\n(?:  Shares .*)?", step, re.S):
            assert number(lease[2]) == shares[giver], step
            parts[giver] = {number(lease[1]): shares[giver]}
            continue

        grants = re.findall(r"^    (\S+) of (?:the whole|their (\S+))(?: ÷ (\d+))?(?: = (\S+))?.* to (.*)", step, re.M)
        for part, held, count, each, names in grants:
            assert not held or number(held) == shares[giver], step
            part = Fraction(1) if part == "all" else number(part)
            amount = number(each) if each else part
            receivers = re.split(", | and ", names)
            assert len(receivers) == int(count or 1), step
            assert amount * len(receivers) == part * number(held or "1"), step
            for name in receivers:
                gains[name] = gains.get(name, 0) + amount

        sums = re.findall(r"^      (\w+) holds " + SUM, step, re.M)
        assert {name for name, *_ in sums} == {giver, *gains}, step
        for name, before, lost, gained, after in sums:
            assert number(before) == shares.get(name, 0), step
            assert number(lost) == (sum(gains.values()) if name == giver else 0), step
            assert number(gained if before else after) == gains.get(name, 0), step
            assert not before or number(before) - number(lost) + number(gained) == number(after), step
            shares[name] = number(after)
        redo_parts(step, shares, parts)

    listed = {name: number(share) for name, share in re.findall(r"^    (\w+)  +(\S+)$", chain, re.M)}
    assert listed == {name: share for name, share in shares.items() if share} and sum(listed.values()) == 1


def redo_parts(step, shares, parts):
    """Checks that each party's parts add up to their share, and that the tract has as much at each rate as it had."""
    drift = Counter()
    for name, working in re.findall(r"^      (\w+) holds .*((?:\n        at .*)*)", step, re.M):
        had, has = parts.get(name, {}), {} if working else {UNLEASED: shares[name]}
        for label, before, lost, gained, after in re.findall(r"^        at (.*): " + SUM, working, re.M):
            rate = UNLEASED if label == "the well's rate" else number(label)
            has[rate] = number(after)
            assert not before or number(before) == had[rate], step
            assert not before or number(before) - number(lost) + number(gained) == number(after), step
        assert list(has) == sorted(has) and sum(has.values()) == shares[name], step
        drift.update(has)
        drift.subtract(had)
        parts[name] = has
    assert not any(drift.values()), step


def redo_interests(report):
    """Checks each product under an interest, and that they add up to it."""
    interests = re.findall(r": (\S+) = .*\n((?:.* royalty = .*\n)+)", report)
    for total, working in interests:
        products = re.findall(r"(\S+) of \w+ × (.*) of (.*) acres × (\S+) royalty = (\S+)", working)
        for share, acres, well_acres, royalty, earned in products:
            assert number(share) * number(acres) / number(well_acres) * number(royalty) == number(earned), working
        assert sum(number(product[-1]) for product in products) == number(total), working
    return len(interests)


def passes(units, exact):
    scaled = exact * 10**8
    return units in (math.floor(scaled), round(scaled), math.floor(scaled + Fraction(1, 2)))


def earners(shares):
    """Gives each interest in each well, with and without the leases."""
    for well, parcels in WELLS.items():
        for owner in shares["A"]:
            exact = unleased = 0
            for tract, (acres, wells_rate) in parcels.items():
                for rate, part in shares[tract][owner].items():
                    exact += part * acres * (rate or wells_rate)
                    unleased += part * acres * wells_rate
            if exact != 0:
                yield well, owner, exact, unleased


def check(rng, transfers, is_listed=False, lease_rates=(), later=()):
    """The `later` transfers come before the statements, but after the day that --on names."""
    shares = {tract: {0: Counter({UNLEASED: Fraction(1)})} for tract in "ABC"}
    lines = follow(rng, transfers, lease_rates, shares, "1950-01-01")
    interests = [(f"P{owner}", str(exact)) for _, owner, exact, _ in earners(shares)]
    lines = follow(rng, later, lease_rates, shares, "1950-01-02") + lines
    verdicts, hints = [], 0
    for well, owner, exact, unleased in earners(shares):
        paid = rng.choice([exact, unleased]) if lease_rates else exact
        units = math.floor(paid * 10**8) + rng.randint(0, 1)
        verdicts.append("OK" if passes(units, exact) else "FLAGGED")
        hints += passes(units, unleased) and not passes(units, exact)
        lines.append(f"2026-11-30 statement from {well}: P{owner} 0.{units:08}")

    owners = "".join(f"owners: P{owner}\n" for owner in reversed(shares["A"])) if is_listed else ""
    ledger = owners + HEADING + "\n".join(lines)
    options = ["--on", "1950-01-01"] if later else []
    ran = subprocess.run([os.environ["PROGRAM"], "-", *options], input=ledger, capture_output=True, encoding="utf-8")
    assert ran.returncode == int("FLAGGED" in verdicts), ran.stderr
    assert re.findall(r"^  (P\d+): (\S+) =", ran.stdout, re.M) == interests
    assert re.findall(r"^    (OK|FLAGGED):", ran.stdout, re.M) == verdicts
    assert ran.stdout.count("a lease may have been missed") == hints

    sections = ran.stdout.split("\n\n")
    for chain in sections[:3]:
        redo_chain(chain)
    assert redo_interests("\n".join(sections[3:])) == len(interests) + len(verdicts)


def check_refusals(rng, count):
    """Every tract has a refusal, mostly earlier than the one above it, and --on leaves them all out."""
    years = [9_000 - at * 7_000 // count + rng.randrange(100) for at in range(count)]
    lines = [f"tract T{at}: 1 acre, first owner Ada" for at in range(count)]
    lines += [f"{year}-01-01 in T{at}: Ben leases at 1/8" for at, year in enumerate(years)]
    lines.append("well One: 1 acre; all of T0 at 1/8")
    asked = [rng.randrange(1_900, 9_200) for _ in range(count)]
    lines += [f"{year}-01-01 statement from One: Ada 0.12500000" for year in asked]

    first_lines = {year: count + at + 1 for at, year in reversed(list(enumerate(years)))}
    for year in range(1_900, 9_200):
        first_lines[year] = min(first_lines.get(year, math.inf), first_lines.get(year - 1, math.inf))

    ran = subprocess.run([os.environ["PROGRAM"], "-", "--on", "1900-01-01"], input="\n".join(lines), capture_output=True, encoding="utf-8")
    assert ran.returncode == 0, ran.stderr
    named = re.findall(r"^    (?:OK|NOT CHECKED: it comes after line (\d+))", ran.stdout, re.M)
    assert [int(line) if line else math.inf for line in named] == [first_lines[year] for year in asked]


rng = random.Random(1)
check(rng, generations(rng, 10_000))
check(rng, trading(rng, 3_000))
check(rng, generations(rng, 10_000), is_listed=True)

usual_rates = [Fraction(1, 8), Fraction(1, 6), Fraction(3, 16), Fraction(1, 5)]
check(rng, generations(rng, 3_000), lease_rates=usual_rates)
check(rng, trading(rng, 1_000), lease_rates=usual_rates)
check(rng, buyout(600), lease_rates=[Fraction(n, 10_000) for n in range(1_000, 2_500)])

estates = list(generations(rng, 6_000))
check(rng, estates[:3_000], lease_rates=usual_rates, later=estates[3_000:])
check_refusals(rng, 100_000)
