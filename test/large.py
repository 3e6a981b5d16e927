#!/usr/bin/env python3
"""Runs the built program on a large bank and on very deep nesting, and checks its sums, its range,
its time and its memory."""
import json
import random
from collections import Counter
from decimal import Decimal
from math import inf

from harness import command_for, example_application, example_bank, measure

CLASSES = ["bond", "equity", "property"]
rng = random.Random(1)


def asset(number):
    return {"contents": {"asset": {"class": CLASSES[number % 3], "issuer": f"i{number % 9000}"}}}


def fund(parts):
    cuts = [0, *sorted(rng.sample(range(1, 1_000_000), len(parts) - 1)), 1_000_000]
    weights = [(high - low) / 10_000 for low, high in zip(cuts, cuts[1:])]
    return {"contents": {"fund": dict(zip(parts, weights))}}


def wide_products():
    """50,000 assets, in 2,000 funds of 300 each, under four levels of funds of funds."""
    products = {f"a{n}": asset(n) for n in range(50_000)}
    below = list(products)
    for level, (count, size) in enumerate([(2000, 300), (200, 40), (50, 20), (20, 20), (1, 20)]):
        funds = {f"f{level}-{n}": fund(rng.sample(below, size)) for n in range(count)}
        for name in rng.sample(list(funds), count // 50):
            funds[name]["locked_until"] = f"{rng.randrange(2028, 2034)}-01-01"
        products.update(funds)
        below = list(funds)
    return products


def deep_products():
    """100,000 funds, each of which holds the two before it."""
    products = {"f0": asset(0), "f1": asset(1)}
    for n in range(2, 100_002):
        products[f"f{n}"] = fund([f"f{n - 1}", f"f{n - 2}"])
    return products


def random_scenarios():
    return [
        {"name": f"s{n}", "class_losses": {each: rng.randrange(60) for each in CLASSES}}
        for n in range(30)
    ]


def buying_the_top_fund(products):
    """Returns a bank with the example's first two scenarios, and the example application."""
    bank, application = example_bank(), example_application()
    bank.update(products=products, scenarios=bank["scenarios"][:2])
    bank["criteria"].update(issuer_exceptions={}, max_issuer_share=100)
    application["purchase"]["product"] = list(products)[-1]
    return bank, application


def report_from(command, seconds=inf, gigabytes=inf):
    """Returns the report, once it has checked this run against the limits."""
    done = measure([*command, "--json"])
    assert done.stderr == "", done.stderr
    assert done.seconds < seconds, f"it took {done.seconds:.1f} s, and has {seconds} s"
    assert done.gigabytes < gigabytes, f"it took {done.gigabytes:.2f} GB, and has {gigabytes} GB"
    return json.loads(done.stdout, parse_float=Decimal)


def check_sums_and_range(products, scenarios, sold=0):
    """She has the top 200 funds and 50 goals, and may sell some of the fund that she buys."""
    bank, application = buying_the_top_fund(products)
    bank["scenarios"] = scenarios
    top_funds = list(products)[-200:]
    application["purchase"]["amount"] = 1_000_000_000_000
    application["sale"] = {"product": top_funds[-1], "amount": sold} if sold else None
    customer = application["customer"]
    customer["cash"] = 8_000_000_000_000
    customer["holdings"] = [{"product": each, "amount": 10_000_000_000} for each in top_funds]
    customer["goals"] = [
        {"name": f"g{n}", "date": f"{2040 + n}-01-01", "amount": 100_000_000_000} for n in range(50)
    ]
    customer["questionnaire"].update(
        bearable_loss=2_000_000_000_000,
        invest_until="2040-01-01",
        experience={each: {"knowledge": "experienced", "trades": 9} for each in CLASSES},
    )

    command = command_for(bank, application)
    report = report_from(command)
    for rows in report["exposures"].values():
        assert sum(row["held"] for row in rows) == 2_000_000_000_000 - sold
        assert sum(row["added"] for row in rows) == 1_000_000_000_000

    most = report["passing"]["max"]
    for amount, verdict in [(most, "suitable"), (most + Decimal("0.01"), "unsuitable")]:
        assert report_from([*command, "--amount", str(amount)])["verdict"] == verdict


def check_many_scenarios(products):
    """She has one fund and one goal, and the bank has thousands of scenarios."""
    bank, application = buying_the_top_fund(products)

    def report():
        return report_from(command_for(bank, application), seconds=10, gigabytes=1)

    customer = application["customer"]
    customer["holdings"] = [{"product": "f4-0", "amount": 25_000}]
    customer["goals"][0]["date"] = customer["questionnaire"]["invest_until"] = "2035-01-01"
    with_two = report()
    assert [reason["message"] for reason in with_two["against"]] == [
        "You would have 14,982.33 in property, and the bank's limit for you is 13,000.00."
    ]

    acme_fails = example_bank()["scenarios"][2]
    bank["scenarios"] += [{**acme_fails, "issuer_losses": {f"i{n}": 80}} for n in range(9000)]
    assert report() == with_two

    bank["scenarios"] = [
        {"name": f"s{n}", "class_losses": {"equity": n % 100, "bond": n // 100, "property": 30}}
        for n in range(10_000)
    ]
    codes = Counter(reason["code"] for reason in report()["against"])
    assert codes == {"bearable_loss": 7505, "goal": 1540, "tolerated_loss": 78, "class_share": 1}


def check_fixed_terms(products):
    """She has no goals, and 360 locks that are either on her holdings or on their products."""
    bank, application = buying_the_top_fund(products)
    bank["scenarios"] *= 15
    days = [f"{2035 + n // 12}-{n % 12 + 1:02}-01" for n in range(360)]
    series = {day: {"contents": {"fund": {"f4-0": 100}}, "locked_until": day} for day in days}
    bank["products"] = {**products, **series}

    def report_with(holdings):
        application["customer"].update(goals=[], holdings=holdings)
        return report_from(command_for(bank, application), seconds=5, gigabytes=0.4)

    on_holdings = [{"product": "f4-0", "amount": 100, "locked_until": day} for day in days]
    on_products = [{"product": day, "amount": 100} for day in days]
    assert report_with(on_holdings) == report_with(on_products)


def check_a_goal_after_each_lock(products):
    """She has 120 locked holdings of the top fund, with a goal after each."""
    bank, application = buying_the_top_fund(products)
    months = [f"{2035 + n // 12}-{n % 12 + 1:02}" for n in range(120)]
    application["customer"].update(
        holdings=[{"product": "f4-0", "amount": 100, "locked_until": f"{m}-01"} for m in months],
        goals=[{"name": m, "date": f"{m}-15", "amount": 100} for m in months],
    )

    report = report_from(command_for(bank, application), gigabytes=1)
    assert report["verdict"] == "unsuitable"
    assert report["passing"] is None and report["not_ruled_out"] is None
    assert [reason["message"] for reason in report["against"] + report["to_clarify"]] == [
        "Money in the purchase is locked until 2033-01-01, and you may need it on 2030-01-09.",
        "You would have 10,654.10 in property, and the bank's limit for you is 10,400.00.",
        "The purchase includes property. How well do you know that kind of investment?",
    ]
    assert report["closest_limits_met"][2]["message"] == (
        'By "2044-12" you need 18,000.00 for your goals and reserve. '
        'After "market crash" you would have 43,467.79 that isn\'t locked.'
    )


# The figures above depend on what's drawn. It's all drawn first, so the checks run in any order.
wide, wide_scenarios = wide_products(), random_scenarios()
deep, deep_scenarios, sale_scenarios = deep_products(), random_scenarios(), random_scenarios()

check_sums_and_range(wide, wide_scenarios)
check_sums_and_range(deep, deep_scenarios)
check_sums_and_range(deep, sale_scenarios, sold=9_000_000_000)
check_many_scenarios(wide)
check_fixed_terms(wide)
check_a_goal_after_each_lock(wide)
