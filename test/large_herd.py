#!/usr/bin/env python3
"""Runs the built server on ten years of a large herd, times its reports, and compares them with a
plain model of the rules in README.md. COWS sets how many cows have been in the herd."""
import collections
import functools
import math
import os
import random
import subprocess
from dataclasses import dataclass, field
from datetime import date, timedelta
from fractions import Fraction

from server import get, running_server, timed_get

COWS = int(os.environ.get("COWS", 1500))
AS_OF = date(2025, 6, 30)
DAY = timedelta(days=1)
rng = random.Random(1)


@dataclass(eq=False)
class Cow:
    id: int
    born: date
    sire: str
    dam: object
    left: object = None
    marked: object = None
    lactations: list = field(default_factory=list)


@dataclass(eq=False)
class Lactation:
    id: int
    age: int
    calved: date
    last: object
    grams: dict = field(default_factory=dict)
    fat: dict = field(default_factory=dict)  # in hundredths of a percent

    def days(self):
        return [self.calved + i * DAY for i in range(((self.last or AS_OF) - self.calved).days + 1)]


# The herd, which is tested on the 15th of each month. Half of the sick cows are weighed again, and
# some were weighed the day before.

def make_lactation(cow, calved, peak_kg):
    last = calved + rng.randrange(240, 340) * DAY
    milked = Lactation(cow.id * 10 + len(cow.lactations), (calved - cow.born).days, calved,
                       last if last <= AS_OF else None)
    for i, day in enumerate(milked.days()):
        if day.day == 15 and rng.random() < 0.95:
            health = 0.6 if rng.random() < 0.05 else rng.uniform(0.93, 1.07)
            milked.grams[day] = round(peak_kg * (1 - i / 600) * health * 10) * 100
            if rng.random() < 0.7:
                milked.fat[day] = rng.randrange(330, 520)
            again = day + rng.choice([1, 2, 3, 14, 15]) * DAY
            if health == 0.6 and rng.random() < 0.5 and again <= min(last, AS_OF):
                milked.grams[again] = round(milked.grams[day] * rng.uniform(0.7, 1.7) / 100) * 100
            if health == 0.6 and i > 0 and rng.random() < 0.3:
                milked.grams[day - DAY] = milked.grams[day] + 1000
    return milked


def make_herd():
    herd = []
    for i in range(COWS):
        born = AS_OF - (4400 - 3800 * i // COWS) * DAY
        dams = [cow.id for cow in herd if 700 < (born - cow.born).days < 2200]
        cow = Cow(i + 1, born, f"Bull {rng.randrange(12)}", rng.choice(dams or [None]))
        calved, peak_kg = born + rng.randrange(680, 950) * DAY, rng.uniform(22, 42)
        for _ in range(rng.randrange(1, 7)):
            if calved <= AS_OF:
                cow.lactations.append(make_lactation(cow, calved, peak_kg))
            calved += rng.randrange(345, 430) * DAY
        if calved <= AS_OF:
            cow.left = cow.lactations[-1].last
        if i % 20 == 0:
            cow.marked = born + 700 * DAY
        herd.append(cow)
    return herd


def store(herd):
    lactations = [milked for cow in herd for milked in cow.lactations]
    tables = {
        "cow (id, tag, born_on, sire, dam_id, left_on, do_not_breed_since)":
            [(cow.id, f"C{cow.id}", cow.born, cow.sire, cow.dam, cow.left, cow.marked)
             for cow in herd],
        "lactation": [(m.id, cow.id, m.calved, m.last) for cow in herd for m in cow.lactations],
        "weighing": [(m.id, day, milking, grams * tenths / 10_000)
                     for m in lactations for day, grams in m.grams.items()
                     for milking, tenths in [("morning", 6), ("evening", 4)]],
        "fat_result": [(m.id, day, fat / 100) for m in lactations for day, fat in m.fat.items()],
    }
    for table, rows in tables.items():
        copy = f"copy {table} from stdin (format csv, null 'None')"
        subprocess.run(["psql", "-qX", os.environ["DATABASE_URL"], "-c", copy], check=True,
                       text=True, input="".join(",".join(map(str, row)) + "\n" for row in rows))
        print(len(rows), "rows of", table.split()[0])


# The model.

def rounded(number, places=0):
    size = Fraction(math.floor(abs(number) * 10**places + Fraction(1, 2)), 10**places)
    return size if number >= 0 else -size


def nearest(part, whole):
    """rounded(part / whole) for each day's grams, which are too many for Fractions."""
    return (2 * part + whole) // (2 * whole)


def mean(numbers):
    return Fraction(sum(numbers), len(numbers))


def filled_in(tests, day):
    before = max((test for test in tests if test <= day), default=min(tests))
    after = min((test for test in tests if test >= day), default=max(tests))
    if before == after:
        return tests[before]
    weighted = tests[before] * (after - day).days + tests[after] * (day - before).days
    return nearest(weighted, (after - before).days)


def is_tested(milked, by):
    return bool(milked.grams and (by == "milk" or milked.fat))


@functools.cache
def daily(milked, by):
    if by == "milk":
        return [filled_in(milked.grams, day) for day in milked.days()]
    return [nearest(grams * filled_in(milked.fat, day), 10_000)
            for day, grams in zip(milked.days(), daily(milked, "milk"))]


@functools.cache
def stage(milked, by):
    latest = [max(milked.grams)] + ([max(milked.fat)] if by == "fat" else [])
    return min((min(latest) - milked.calved).days + 1, 305)


def is_compared(milked, by):
    return is_tested(milked, by) and stage(milked, by) >= 60


def began_alike(hers, theirs, by):
    def first_days(milked):
        kinds = [milked.grams] + ([milked.fat] if by == "fat" else [])
        return [(min(tests) - milked.calved).days for tests in kinds]

    return all(abs(a - b) <= 45 for a, b in zip(first_days(hers), first_days(theirs)))


def score(hers, others, by):
    """Her percentage, if she has one, and the days that were compared."""
    def is_similar(theirs):
        younger, older = sorted([min(hers.age, 1826), min(theirs.age, 1826)])
        return (abs(hers.calved - theirs.calved) <= 365 * DAY and older <= younger * 1.25
                and is_compared(theirs, by) and began_alike(hers, theirs, by))

    similar = [list(filter(is_similar, other.lactations)) for other in others]

    def having(days):
        matches = [[m for m in of_one_cow if stage(m, by) >= days] for of_one_cow in similar]
        return [min(m, key=lambda t: abs(t.calved - hers.calved)) for m in matches if m]

    days = stage(hers, by)
    if len(having(Fraction(9, 10) * days)) < 2:
        days = next((fewer for fewer in range(days, 59, -1) if len(having(fewer)) >= 2), days)

    def per_day(milked):
        return rounded(mean(daily(milked, by)[:min(days, stage(milked, by))]))

    group = [per_day(theirs) for theirs in having(Fraction(9, 10) * days)]
    return rounded(100 * per_day(hers) / mean(group), 1) if len(group) >= 2 else None, days


def scores_of(cow, others, by):
    """Each of her lactations that has a score, with that score and its days."""
    others = [other for other in others if other is not cow]
    rows = [(m, *score(m, others, by)) for m in cow.lactations if is_compared(m, by)]
    return [(m, percent, days) for m, percent, days in rows if percent is not None]


def lifetime_score(cow, others, by):
    scores = [percent for _, percent, _ in scores_of(cow, others, by)]
    return rounded(mean(scores), 1) if scores else None


def reason_to_exclude(cow, bull, herd):
    """Any reason but no_scores."""
    line = [cow]
    while len(line) < 3 and line[-1].dam:
        line.append(herd[line[-1].dam - 1])
    reasons = {"do_not_breed": cow.marked and cow.marked <= AS_OF,
               "related_to_sire": any(hers.sire.lower() == bull.lower() for hers in line),
               "too_young": (AS_OF - cow.born).days < 365}
    return next((reason for reason, is_true in reasons.items() if is_true), None)


def granddam_score(cow, herd, by):
    """The cow is no herdmate here, or her own results would change her family percent."""
    granddam = cow.dam and herd[cow.dam - 1].dam
    others = [c for c in herd if c.dam != granddam and c is not cow]
    return granddam and lifetime_score(herd[granddam - 1], others, by)


def assessment(cow, herd, as_daughters, by):
    own = scores_of(cow, herd, by)
    dam = cow.dam and lifetime_score(herd[cow.dam - 1], [c for c in herd if c.dam != cow.dam], by)
    granddam = granddam_score(cow, herd, by)
    sisters = [as_daughters[c.id] for c in herd
               if c is not cow and c.sire == cow.sire and as_daughters.get(c.id) is not None]
    if not own and dam is None and granddam is None and not sisters:
        return None
    family = rounded(100 + (0 if dam is None else (dam - 100) / 4)
                     + (0 if granddam is None else (granddam - 100) / 8)
                     + Fraction(sum(percent - 100 for percent in sisters), len(sisters) + 10), 1)
    weighted = [family] * 600 + [percent for _, percent, days in own for _ in range(days)]
    return {"merit": rounded(mean(weighted), 1), "family_percent": family, "dam_percent": dam,
            "granddam_percent": granddam, "sisters_scored": len(sisters),
            "lactations": [{"lactation_id": m.id, "days_compared": days,
                            "percent_of_herdmates": percent} for m, percent, days in own]}


def fall(before, after):
    return rounded(Fraction(100 * (before - after), before), 1)


def previous_test(milked, day):
    return max(test for test in milked.grams if test < day)


def judges(hers, day, lactations):
    return [m for m in lactations if m is not hers and day in m.grams and min(m.grams) < day]


def standing_drop(hers, lactations, herd_days):
    """The days of her newest drop that stands and of its previous test, if she has one."""
    def stands(day, before):
        def is_down(test):
            return (hers.grams[before] - hers.grams[test] >= 2000
                    and fall(hers.grams[before], hers.grams[test]) >= 15)

        def drop(milked):
            earlier = max(milked.grams[max((test for test in milked.grams if test <= limit),
                                           default=min(milked.grams))]
                          for limit in [before, day - DAY])
            return fall(earlier, milked.grams[day])

        def is_clearly_larger():
            others = [drop(m) for m in judges(hers, day, lactations)]
            limit = drop(hers) - 15
            return len(others) >= 2 and sum(other <= limit for other in others) > len(others) / 2

        def ends_it(test):
            return (not is_down(test)
                    or test > day + 14 * DAY and len(judges(hers, test, lactations)) >= 2)

        return (is_down(day) and not any(ends_it(test) for test in hers.grams if test > day)
                and is_clearly_larger())

    def earlier_tests(day):
        with_herd = [test for test in hers.grams if test < day and test in herd_days]
        return [previous_test(hers, day)] + sorted(with_herd)[-1:]

    return max(((day, before) for day in sorted(hers.grams)[1:] for before in earlier_tests(day)
                if stands(day, before)), default=None)


def herd_test_days(lactations):
    tested = collections.Counter(day for milked in lactations for day in milked.grams)
    return [day for day, count in tested.items()
            if count > sum(m.calved <= day <= (m.last or AS_OF) for m in lactations) / 2]


# The checks. The model is slow, so most take a sample.

def check_totals(herd):
    for cow in rng.sample(herd, 20):
        rows = get(f"/cows/{cow.id}/lactations?as_of={AS_OF}")["lactations"]
        for row, milked in zip(rows, cow.lactations, strict=True):
            assert row["days_in_milk"] == len(milked.days()), row
            for by in ["milk", "fat"]:
                assert row[f"{by}_kg"] == (rounded(Fraction(sum(daily(milked, by)), 1000), 2)
                                           if is_tested(milked, by) else None), row


def check_rankings(herd, by):
    report = timed_get(f"/rankings?by={by}&as_of={AS_OF}")
    rows = {row["cow_id"]: row for row in report["ranked"] + report["unranked"]}
    present = [cow for cow in herd if cow.lactations and not cow.left]
    assert sorted(rows) == [cow.id for cow in present]
    scores = [row["percent_of_herdmates"] for row in report["ranked"]]
    assert scores and scores == sorted(scores, reverse=True)
    for cow in present:
        if not any(is_compared(milked, by) for milked in cow.lactations):
            tested = any(is_tested(milked, by) for milked in cow.lactations)
            assert rows[cow.id].get("reason") == ("too_few_days" if tested else "not_tested"), cow
    for cow in rng.sample(present, 15):
        compared = [milked for milked in cow.lactations if is_compared(milked, by)]
        others = [other for other in herd if other is not cow]
        expected = score(compared[-1], others, by)[0] if compared else None
        assert rows[cow.id].get("percent_of_herdmates") == expected, (rows[cow.id], expected)


def check_drops(herd):
    lactations = [milked for cow in herd for milked in cow.lactations]
    in_milk = {cow.id: m for cow in herd for m in cow.lactations if m.days()[-1] == AS_OF}
    report = timed_get(f"/drops?as_of={AS_OF}")
    herd_days = herd_test_days(lactations)
    expected = [(cow_id, *map(str, days)) for cow_id, hers in in_milk.items()
                if (days := standing_drop(hers, lactations, herd_days))]
    flagged = sorted((row["cow_id"], row["tested_on"], row["previous_tested_on"])
                     for row in report["flagged"])
    assert flagged and flagged == expected, (flagged, expected)

    expected = [cow_id for cow_id, hers in in_milk.items()
                if hers.grams and any(day > max(hers.grams) for day in herd_days)]
    missed = [row["cow_id"] for row in report["unchecked"] if row["reason"] == "missed_test"]
    assert missed and missed == expected, (missed, expected)


def check_daughters(herd, side, parent_name):
    for parent in rng.sample(timed_get(f"/daughters/{side}?as_of={AS_OF}")["parents"], 2):
        others = [cow for cow in herd if parent["name"] not in (parent_name(cow), f"C{cow.id}")]
        row = parent["daughters"][0]
        expected = lifetime_score(herd[row["cow_id"] - 1], others, "milk")
        assert row["percent_of_herdmates"] == expected, row


def check_breeding_list(herd, by):
    report = timed_get(f"/breeding-list?by={by}&as_of={AS_OF}&sire=BULL%203", seconds_allowed=3)
    assert report["sire_known"] is True
    ranked, excluded = report["ranked"], report["excluded"]
    present = [cow for cow in herd if not cow.left]
    assert sorted(row["cow_id"] for row in ranked + excluded) == [cow.id for cow in present]
    assert ranked == sorted(ranked, key=lambda row: (-row["merit"], row["cow_id"]))
    assert excluded == sorted(excluded, key=lambda row: row["cow_id"])
    for row in ranked:
        assert row["rank"] == 1 + sum(other["merit"] > row["merit"] for other in ranked), row

    rows = {row["cow_id"]: row for row in ranked + excluded}
    eligible = []
    for cow in present:
        if reason := reason_to_exclude(cow, "BULL 3", herd):
            assert rows[cow.id].get("reason") == reason, rows[cow.id]
        else:
            eligible.append(cow)

    sires = get(f"/daughters/sires?by={by}&as_of={AS_OF}")["parents"]
    as_daughters = {row["cow_id"]: row["percent_of_herdmates"]
                    for sire in sires for row in sire["daughters"]}
    for cow in rng.sample(eligible, 8) + eligible[-1:]:  # The youngest is a heifer.
        expected = assessment(cow, herd, as_daughters, by) or {"reason": "no_scores"}
        assert {key: rows[cow.id].get(key) for key in expected} == expected, rows[cow.id]


def main():
    with running_server():
        herd = make_herd()
        store(herd)
        check_totals(herd)
        check_rankings(herd, "milk")
        check_rankings(herd, "fat")
        check_drops(herd)
        check_daughters(herd, "sires", lambda cow: cow.sire)
        check_daughters(herd, "dams", lambda cow: f"C{cow.dam}")
        check_breeding_list(herd, "milk")
        check_breeding_list(herd, "fat")


main()
