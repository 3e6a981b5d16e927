#!/usr/bin/env python3
"""Checks that long input doesn't cost the built program much more than reading it.

It compares processor times with each other, so the machine's speed doesn't matter.
"""
import json
import os
import random
import resource
import subprocess
from datetime import date, timedelta
from pathlib import Path

EXAMPLES = Path(__file__).resolve().parent.parent / "examples"
rng = random.Random(1)


def day(days_from_now):
    return str(date(2027, 1, 9) + timedelta(days_from_now))


def bank_with(asset_count, issuer_count=1):
    """The fund "all" holds the funds "f0" to "f9", which each hold every asset."""
    bank = json.loads((EXAMPLES / "bank.json").read_text())
    ids = [f"a{n}" for n in range(asset_count)]
    funds = {f"f{n}": dict.fromkeys(ids, 100 / asset_count) for n in range(10)}
    funds["all"] = dict.fromkeys(funds, 10)
    for n, id in enumerate(ids):
        issuer = f"i{n % issuer_count}" if n % issuer_count else "Acme"
        bank["products"][id] = {"contents": {"asset": {"class": "equity", "issuer": issuer}}}
    for id, parts in funds.items():
        bank["products"][id] = {"contents": {"fund": parts}}
    return bank


def seconds(bank, sale=None, **customer):
    """Returns the least processor time of three runs."""
    application = json.loads((EXAMPLES / "application.json").read_text())
    application["purchase"]["product"] = "all"
    application["sale"] = sale
    application["customer"].update(customer)
    Path("bank.json").write_text(json.dumps(bank))
    Path("application.json").write_text(json.dumps(application))

    def once():
        before = resource.getrusage(resource.RUSAGE_CHILDREN)
        command = [os.environ["PROGRAM"], "bank.json", "application.json"]
        done = subprocess.run(command, capture_output=True, text=True, timeout=120)
        assert done.returncode == 1 and done.stdout.startswith("Unsuitable"), done.stderr
        after = resource.getrusage(resource.RUSAGE_CHILDREN)
        return after.ru_utime + after.ru_stime - before.ru_utime - before.ru_stime

    return min(once() for _ in range(3))


def expect_similar(name, cost, plain_cost):
    assert cost <= 10 * plain_cost, f"{name}: {cost:.3f} s, against {plain_cost:.3f} s"


LARGE = bank_with(5000)

# She has paid in monthly for 30 years, and each payment is locked for 30 years.
payments = [{"product": "all", "amount": 100} for _ in range(360)]
plan = [{**payment, "locked_until": day(30 * n)} for n, payment in enumerate(payments)]
expect_similar("savings plan", seconds(LARGE, holdings=plan), seconds(LARGE, holdings=payments))

# A sale looks for locks in the bank's products once, and not for each holding that it takes from.
cents = [{"product": "all", "amount": 0.01} for _ in range(20_000)]
sale = {"product": "all", "amount": 199.99}
expect_similar("sale", seconds(LARGE, sale, holdings=cents), seconds(LARGE, holdings=cents))

# The costs of a large bank and of many holdings add up, and don't multiply, wherever her locks fall
# among a few goals.
for first, last in [(-5000, 0), (0, 5000), (5000, 50_000), (-5000, 50_000)]:
    holdings = [
        {
            "product": rng.choice(["all", *(f"f{n}" for n in range(10))]),
            "amount": rng.randrange(1, 100_000) / 100,
            "locked_until": rng.choice([None, day(rng.randrange(first, last))]),
        }
        for _ in range(2000)
    ]
    goals = [
        {"name": "goal", "date": day(rng.randrange(-1000, 5000)), "amount": 1000}
        for _ in range(rng.randrange(4))
    ]
    apart = seconds(LARGE, goals=goals) + seconds(bank_with(1), holdings=holdings, goals=goals)
    together = seconds(LARGE, holdings=holdings, goals=goals)
    expect_similar(f"locks from {day(first)} to {day(last)}", together, apart)


def with_locks_moved(holdings, depths):
    """Returns a bank and the same money, with each lock one of some depths inside its holding."""
    products, moved = dict(LARGE["products"]), []
    for n, holding in enumerate(holdings):
        product, lock = holding["product"], holding["locked_until"]
        for level in range(rng.choice(depths)):
            products[f"s{n}-{level}"] = {"contents": {"fund": {product: 100}}, "locked_until": lock}
            product, lock = f"s{n}-{level}", None
        moved.append({**holding, "product": product, "locked_until": lock})
    return {**LARGE, "products": products}, moved


# Locks cost about the same wherever they are: on her holdings, on their products or deeper inside.
for depths in [[1], [2, 3], [0, 1, 2, 3]]:
    for goal_count in [0, 3]:
        holdings = [
            {"product": "all", "amount": 10, "locked_until": day(rng.randrange(-1000, 10_000))}
            for _ in range(1000)
        ]
        goals = [
            {"name": "goal", "date": day(rng.randrange(10_000)), "amount": 1000}
            for _ in range(goal_count)
        ]
        bank, moved = with_locks_moved(holdings, depths)
        expect_similar(
            f"locks at depths {depths}, with {goal_count} goals",
            seconds(bank, holdings=moved, goals=goals),
            seconds(bank, holdings=holdings, goals=goals),
        )


def expect_linear(name, cost_of):
    """A cost that grew with the square of the size would be 32 times what's expected here."""
    expect_similar(name, cost_of(16_000), 32 * cost_of(500))


def daily_goals(count):
    return [{"name": f"g{n}", "date": day(n), "amount": 10} for n in range(count)]


expect_linear("a goal each day", lambda count: seconds(bank_with(1), goals=daily_goals(count)))


def long_lists(count, days):
    """Goals and locked holdings, in no order, before and after her horizon."""
    return {
        "goals": [{**goal, "date": day(rng.randrange(days))} for goal in daily_goals(count)],
        "holdings": [
            {"product": "a0", "amount": 1, "locked_until": day(rng.randrange(days))}
            for _ in range(count)
        ],
    }


for days in [1, 1000, 100_000]:
    expect_linear(f"{days} days", lambda count: seconds(bank_with(1), **long_lists(count, days)))


def long_plans(count, days):
    """Goals and plans, in no order, with no month above what her income leaves."""
    answers = json.loads((EXAMPLES / "application.json").read_text())["customer"]["questionnaire"]
    starts = [rng.randrange(-days, days) for _ in range(count)]
    ends = [rng.choice([day(start + rng.randrange(days)), "9999-12-31"]) for start in starts]
    return {
        "goals": long_lists(count, days)["goals"],
        "saving_plans": [
            {"monthly": 0.01, "from": day(start), "until": end} for start, end in zip(starts, ends)
        ],
        "questionnaire": {**answers, "monthly_income": 3000},
    }


for days in [1, 1000, 100_000]:
    name = f"plans over {days} days"
    expect_linear(name, lambda count: seconds(bank_with(1), **long_plans(count, days)))

# A plan's cost doesn't depend on how many payments it makes.
brief = [{"monthly": 0.01, "from": day(n), "until": day(n)} for n in range(1000)]
endless = [{**plan, "until": "9999-12-01"} for plan in brief]
goals = [{"name": "heirs", "date": "9999-12-31", "amount": 10**9}]
expect_similar(
    "endless plans",
    *(seconds(bank_with(1), goals=goals, saving_plans=plans) for plans in [endless, brief]),
)


def with_scenarios(bank, count):
    """Each has its own losses and months without saving, and some name a few issuers."""
    contents = [product["contents"] for product in bank["products"].values()]
    issuers = [each["asset"]["issuer"] for each in contents if "asset" in each]
    scenarios = [
        {
            "name": f"s{n}",
            "class_losses": {each: rng.randrange(100) for each in bank["criteria"]["classes"]},
            "issuer_losses": {each: rng.randrange(100) for each in rng.sample(issuers, n % 3)},
            "months_without_saving": rng.randrange(12),
        }
        for n in range(count)
    ]
    return {**bank, "scenarios": scenarios}


# The costs of many scenarios and of anything else but goals add up, and don't multiply. Her goal is
# before her horizon and she's short for it, so every use of a scenario comes up.
short = {"goals": [{"name": "goal", "date": "2029-01-09", "amount": 10**6}]}
cost_of_scenarios = seconds(with_scenarios(bank_with(1), 2000), **short)
for name, bank, customer in [
    ("a broad purchase", LARGE, {}),
    ("a broad holding", LARGE, {"holdings": plan}),
    ("a few large issuers", bank_with(5000, issuer_count=4), {"holdings": plan}),
    ("many issuers", bank_with(5000, issuer_count=5000), {"holdings": plan}),
    ("many holdings", bank_with(1), {"holdings": cents}),
    ("many plans", bank_with(1), long_plans(10_000, 1000)),
]:
    customer = {**customer, **short}
    apart = cost_of_scenarios + seconds(bank, **customer)
    expect_similar(f"scenarios and {name}", seconds(with_scenarios(bank, 2000), **customer), apart)
