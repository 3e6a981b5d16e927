#!/usr/bin/env python3
"""Runs the built program on a large bank and on very deep nesting, and checks its sums, its range,
its time and its memory."""
import json
import os
import random
import resource
import subprocess
import time
from collections import Counter
from decimal import Decimal
from pathlib import Path

EXAMPLES = Path(__file__).resolve().parent.parent / "examples"
CLASSES = ["bond", "equity", "property"]
rng = random.Random(1)


def asset(number):
    return {"contents": {"asset": {"class": CLASSES[number % 3], "issuer": f"i{number % 9000}"}}}


def fund(parts):
    cuts = [0, *sorted(rng.sample(range(1, 1_000_000), len(parts) - 1)), 1_000_000]
    weights = [(high - low) / 10_000 for low, high in zip(cuts, cuts[1:])]
    return {"contents": {"fund": dict(zip(parts, weights))}}


def wide_products():
    """50,000 assets, in 2,000 funds of 300 each, under four levels of funds of funds."""
    products = {f"a{n}": asset(n) for n in range(50_000)}
    below = list(products)
    for level, (count, size) in enumerate([(2000, 300), (200, 40), (50, 20), (20, 20), (1, 20)]):
        funds = {f"f{level}-{n}": fund(rng.sample(below, size)) for n in range(count)}
        for name in rng.sample(list(funds), count // 50):
            funds[name]["locked_until"] = f"{rng.randrange(2028, 2034)}-01-01"
        products.update(funds)
        below = list(funds)
    return products


def deep_products():
    """100,000 funds, each of which holds the two before it."""
    products = {"f0": asset(0), "f1": asset(1)}
    for n in range(2, 100_002):
        products[f"f{n}"] = fund([f"f{n - 1}", f"f{n - 2}"])
    return products


def run(*options):
    command = [os.environ["PROGRAM"], "bank.json", "application.json", "--json", *options]
    done = subprocess.run(command, capture_output=True, text=True, timeout=120)
    assert done.stderr == "", done.stderr
    return json.loads(done.stdout, parse_float=Decimal)


def check(name, products, sale=None):
    bank = json.loads((EXAMPLES / "bank.json").read_text())
    bank["products"] = products
    bank["criteria"].update(issuer_exceptions={}, max_issuer_share=100)
    bank["scenarios"] = [
        {"name": f"s{n}", "class_losses": {each: rng.randrange(60) for each in CLASSES}}
        for n in range(30)
    ]

    top_funds = list(products)[-200:]
    application = json.loads((EXAMPLES / "application.json").read_text())
    application["purchase"] = {"product": top_funds[-1], "amount": 1_000_000_000_000}
    application["sale"] = sale
    customer = application["customer"]
    customer["cash"] = 8_000_000_000_000
    customer["holdings"] = [{"product": each, "amount": 10_000_000_000} for each in top_funds]
    customer["goals"] = [
        {"name": f"g{n}", "date": f"{2040 + n}-01-01", "amount": 100_000_000_000} for n in range(50)
    ]
    customer["questionnaire"].update(
        bearable_loss=2_000_000_000_000,
        invest_until="2040-01-01",
        experience={each: {"knowledge": "experienced", "trades": 9} for each in CLASSES},
    )

    Path("bank.json").write_text(json.dumps(bank))
    Path("application.json").write_text(json.dumps(application))
    start = time.monotonic()
    report = run()
    print(f"{name}: {time.monotonic() - start:.1f} s")

    sold = sale["amount"] if sale else 0
    for rows in report["exposures"].values():
        assert sum(row["held"] for row in rows) == 2_000_000_000_000 - sold
        assert sum(row["added"] for row in rows) == 1_000_000_000_000

    most = report["passing"]["max"]
    assert run("--amount", str(most))["verdict"] == "suitable"
    assert run("--amount", str(most + Decimal("0.01")))["verdict"] == "unsuitable"


def buying_the_top_fund(products):
    """Returns a bank with the example's first two scenarios, and the example application."""
    bank = json.loads((EXAMPLES / "bank.json").read_text())
    bank.update(products=products, scenarios=bank["scenarios"][:2])
    bank["criteria"].update(issuer_exceptions={}, max_issuer_share=100)
    application = json.loads((EXAMPLES / "application.json").read_text())
    application["purchase"]["product"] = "f4-0"
    return bank, application


def report_within(seconds, bank, application):
    """The limit is on processor time, so that a busy machine doesn't matter."""
    Path("bank.json").write_text(json.dumps(bank))
    Path("application.json").write_text(json.dumps(application))
    before = sum(resource.getrusage(resource.RUSAGE_CHILDREN)[:2])
    report = run()
    taken = sum(resource.getrusage(resource.RUSAGE_CHILDREN)[:2]) - before
    assert taken < seconds, f"it took {taken:.1f} s, and has {seconds} s"
    return report


def expect_memory_below(gigabytes):
    """This covers every run so far, so the checks with the lowest limits have to come first."""
    most = resource.getrusage(resource.RUSAGE_CHILDREN).ru_maxrss * 1024 / 10**9
    assert most < gigabytes, f"it took {most:.2f} GB, and has {gigabytes} GB"


def check_many_scenarios(products):
    """She has one fund and one goal, and the bank has thousands of scenarios."""
    bank, application = buying_the_top_fund(products)
    customer = application["customer"]
    customer["holdings"] = [{"product": "f4-0", "amount": 25_000}]
    customer["goals"][0]["date"] = customer["questionnaire"]["invest_until"] = "2035-01-01"
    report = report_within(10, bank, application)
    assert [reason["message"] for reason in report["against"]] == [
        "You would have 14,982.33 in property, and the bank's limit for you is 13,000.00."
    ]

    acme_fails = json.loads((EXAMPLES / "bank.json").read_text())["scenarios"][2]
    bank["scenarios"] += [{**acme_fails, "issuer_losses": {f"i{n}": 80}} for n in range(9000)]
    assert report_within(10, bank, application) == report

    bank["scenarios"] = [
        {"name": f"s{n}", "class_losses": {"equity": n % 100, "bond": n // 100, "property": 30}}
        for n in range(10_000)
    ]
    codes = Counter(reason["code"] for reason in report_within(10, bank, application)["against"])
    assert codes == {"bearable_loss": 7505, "goal": 1540, "tolerated_loss": 78, "class_share": 1}


def check_fixed_terms(products):
    """She has no goals, and 360 locks that are either on her holdings or on their products."""
    bank, application = buying_the_top_fund(products)
    bank["scenarios"] *= 15
    days = [f"{2035 + n // 12}-{n % 12 + 1:02}-01" for n in range(360)]
    series = {day: {"contents": {"fund": {"f4-0": 100}}, "locked_until": day} for day in days}
    bank["products"] = {**products, **series}
    customer = application["customer"]
    customer["goals"] = []
    customer["holdings"] = [{"product": "f4-0", "amount": 100, "locked_until": day} for day in days]
    report = report_within(5, bank, application)

    customer["holdings"] = [{"product": day, "amount": 100} for day in days]
    assert report_within(5, bank, application) == report
    expect_memory_below(0.4)


def check_saver(products):
    """She has 120 locked payments into the top fund, with a goal after each."""
    bank, application = buying_the_top_fund(products)
    months = [f"{2035 + n // 12}-{n % 12 + 1:02}" for n in range(120)]
    application["customer"].update(
        holdings=[{"product": "f4-0", "amount": 100, "locked_until": f"{m}-01"} for m in months],
        goals=[{"name": m, "date": f"{m}-15", "amount": 100} for m in months],
    )

    Path("bank.json").write_text(json.dumps(bank))
    Path("application.json").write_text(json.dumps(application))
    report = run()
    assert report["verdict"] == "unsuitable"
    assert report["passing"] is None and report["not_ruled_out"] is None
    assert [reason["message"] for reason in report["against"] + report["to_clarify"]] == [
        "Money in the purchase is locked until 2033-01-01, and you may need it on 2030-01-09.",
        "You would have 10,654.10 in property, and the bank's limit for you is 10,400.00.",
        "The purchase includes property. How well do you know that kind of investment?",
    ]
    assert report["closest_limits_met"][2]["message"] == (
        'By "2044-12" you need 18,000.00 for your goals and reserve. '
        'After "market crash" you would have 43,467.79 that isn\'t locked.'
    )
    expect_memory_below(1)


wide = wide_products()
check_fixed_terms(wide)
check_many_scenarios(wide)
check_saver(wide)
check("wide", wide)
deep = deep_products()
check("deep", deep)
check("deep, with a sale", deep, {"product": list(deep)[-1], "amount": 9_000_000_000})
