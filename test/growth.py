#!/usr/bin/env python3
"""Checks that long input doesn't cost the built program much more than reading it.

It compares processor times with each other, so the machine's speed doesn't matter.
"""
import random

from harness import command_for, day, example_application, example_bank, measure

rng = random.Random(1)


def bank_with(asset_count, issuer_count=1):
    """The fund "all" holds the funds "f0" to "f9", which each hold every asset."""
    bank = example_bank()
    ids = [f"a{n}" for n in range(asset_count)]
    funds = {f"f{n}": dict.fromkeys(ids, 100 / asset_count) for n in range(10)}
    funds["all"] = dict.fromkeys(funds, 10)
    for n, id in enumerate(ids):
        issuer = f"i{n % issuer_count}" if n % issuer_count else "Acme"
        bank["products"][id] = {"contents": {"asset": {"class": "equity", "issuer": issuer}}}
    for id, parts in funds.items():
        bank["products"][id] = {"contents": {"fund": parts}}
    return bank


SMALL, LARGE = bank_with(1), bank_with(5000)


def with_scenarios(bank, count):
    """Each has its own losses and months without saving, and some name a few issuers."""
    contents = [product["contents"] for product in bank["products"].values()]
    issuers = [each["asset"]["issuer"] for each in contents if "asset" in each]
    scenarios = [
        {
            "name": f"s{n}",
            "class_losses": {each: rng.randrange(100) for each in bank["criteria"]["classes"]},
            "issuer_losses": {each: rng.randrange(100) for each in rng.sample(issuers, n % 3)},
            "months_without_saving": rng.randrange(12),
        }
        for n in range(count)
    ]
    return {**bank, "scenarios": scenarios}


def with_locks_moved(holdings, depths):
    """Returns a bank and the same money, with each lock one of some depths inside its holding."""
    products, moved = dict(LARGE["products"]), []
    for n, holding in enumerate(holdings):
        product, lock = holding["product"], holding["locked_until"]
        for level in range(rng.choice(depths)):
            products[f"s{n}-{level}"] = {"contents": {"fund": {product: 100}}, "locked_until": lock}
            product, lock = f"s{n}-{level}", None
        moved.append({**holding, "product": product, "locked_until": lock})
    return {**LARGE, "products": products}, moved


def free_holdings(count, amount):
    return [{"product": "all", "amount": amount} for _ in range(count)]


def holdings_freed_monthly():
    """One comes free every 30 days, for about 30 years."""
    return [{**each, "locked_until": day(30 * n)} for n, each in enumerate(free_holdings(360, 100))]


def daily_goals(count):
    return [{"name": f"g{n}", "date": day(n), "amount": 10} for n in range(count)]


def goals_and_locks(count, days):
    """Goals and locked holdings, in no order, before and after her horizon."""
    return {
        "goals": [{**goal, "date": day(rng.randrange(days))} for goal in daily_goals(count)],
        "holdings": [
            {"product": "a0", "amount": 1, "locked_until": day(rng.randrange(days))}
            for _ in range(count)
        ],
    }


def goals_and_plans(count, days):
    """Goals and saving plans, in no order, with no month above what her income leaves."""
    answers = example_application()["customer"]["questionnaire"]
    starts = [rng.randrange(-days, days) for _ in range(count)]
    ends = [rng.choice([day(start + rng.randrange(days)), "9999-12-31"]) for start in starts]
    return {
        "goals": goals_and_locks(count, days)["goals"],
        "saving_plans": [
            {"monthly": 0.01, "from": day(start), "until": end} for start, end in zip(starts, ends)
        ],
        "questionnaire": {**answers, "monthly_income": 3000},
    }


def seconds(bank, sale=None, **customer):
    """Returns the least processor time of three runs."""
    application = example_application()
    application["purchase"]["product"] = "all"
    application["sale"] = sale
    application["customer"].update(customer)
    command = command_for(bank, application)
    runs = [measure(command) for _ in range(3)]
    for done in runs:
        assert done.returncode == 1 and done.stdout.startswith("Unsuitable"), done.stderr
    return min(done.seconds for done in runs)


def expect_similar(name, cost, plain_cost):
    assert cost <= 10 * plain_cost, f"{name}: {cost:.3f} s, against {plain_cost:.3f} s"


def expect_linear(name, customer_with):
    """A cost that grew with the square of the size would be 32 times what's expected here."""
    long, short = (seconds(SMALL, **customer_with(count)) for count in [16_000, 500])
    expect_similar(name, long, 32 * short)


def check_monthly_locks():
    """Holdings that come free on many dates cost about the same as free ones."""
    expect_similar(
        "monthly locks",
        seconds(LARGE, holdings=holdings_freed_monthly()),
        seconds(LARGE, holdings=free_holdings(360, 100)),
    )


def check_sale():
    """A sale looks for locks in the bank's products once, and not for each holding."""
    holdings, sale = free_holdings(20_000, 0.01), {"product": "all", "amount": 199.99}
    with_sale = seconds(LARGE, sale, holdings=holdings)
    expect_similar("sale", with_sale, seconds(LARGE, holdings=holdings))


def check_locks_among_goals():
    """The costs of a large bank and of many holdings add up, and don't multiply, wherever her locks
    fall among a few goals."""
    for first, last in [(-5000, 0), (0, 5000), (5000, 50_000), (-5000, 50_000)]:
        holdings = [
            {
                "product": rng.choice(["all", *(f"f{n}" for n in range(10))]),
                "amount": rng.randrange(1, 100_000) / 100,
                "locked_until": rng.choice([None, day(rng.randrange(first, last))]),
            }
            for _ in range(2000)
        ]
        goals = [
            {"name": "goal", "date": day(rng.randrange(-1000, 5000)), "amount": 1000}
            for _ in range(rng.randrange(4))
        ]
        apart = seconds(LARGE, goals=goals) + seconds(SMALL, holdings=holdings, goals=goals)
        together = seconds(LARGE, holdings=holdings, goals=goals)
        expect_similar(f"locks from {day(first)} to {day(last)}", together, apart)


def check_depth_of_locks():
    """Locks cost about the same on her holdings, on their products or deeper inside."""
    for depths in [[1], [2, 3], [0, 1, 2, 3]]:
        for goal_count in [0, 3]:
            holdings = [
                {**each, "locked_until": day(rng.randrange(-1000, 10_000))}
                for each in free_holdings(1000, 10)
            ]
            goals = [
                {"name": "goal", "date": day(rng.randrange(10_000)), "amount": 1000}
                for _ in range(goal_count)
            ]
            bank, moved = with_locks_moved(holdings, depths)
            expect_similar(
                f"locks at depths {depths}, with {goal_count} goals",
                seconds(bank, holdings=moved, goals=goals),
                seconds(bank, holdings=holdings, goals=goals),
            )


def check_long_lists():
    """The cost grows in step with her goals, holdings and plans, however their dates are spread."""
    expect_linear("a goal each day", lambda count: {"goals": daily_goals(count)})
    for name, customer_with in [("locks", goals_and_locks), ("plans", goals_and_plans)]:
        for days in [1, 1000, 100_000]:
            expect_linear(f"{name} over {days} days", lambda count: customer_with(count, days))


def check_endless_plans():
    """A plan's cost doesn't depend on how many payments it makes."""
    brief = [{"monthly": 0.01, "from": day(n), "until": day(n)} for n in range(1000)]
    endless = [{**plan, "until": "9999-12-01"} for plan in brief]
    goals = [{"name": "heirs", "date": "9999-12-31", "amount": 10**9}]
    expect_similar(
        "endless plans",
        *(seconds(SMALL, goals=goals, saving_plans=plans) for plans in [endless, brief]),
    )


def check_many_scenarios():
    """The costs of many scenarios and of anything else but goals add up, and don't multiply."""
    # Her goal is before her horizon and she's short for it, so every use of a scenario comes up.
    short = {"goals": [{"name": "goal", "date": "2029-01-09", "amount": 10**6}]}
    locked = {"holdings": holdings_freed_monthly()}
    cost_of_scenarios = seconds(with_scenarios(SMALL, 2000), **short)
    for name, bank, customer in [
        ("a broad purchase", LARGE, {}),
        ("a broad holding", LARGE, locked),
        ("a few large issuers", bank_with(5000, issuer_count=4), locked),
        ("many issuers", bank_with(5000, issuer_count=5000), locked),
        ("many holdings", SMALL, {"holdings": free_holdings(20_000, 0.01)}),
        ("many plans", SMALL, goals_and_plans(10_000, 1000)),
    ]:
        customer = {**customer, **short}
        apart = cost_of_scenarios + seconds(bank, **customer)
        together = seconds(with_scenarios(bank, 2000), **customer)
        expect_similar(f"scenarios and {name}", together, apart)


check_monthly_locks()
check_sale()
check_locks_among_goals()
check_depth_of_locks()
check_long_lists()
check_endless_plans()
check_many_scenarios()
