#!/usr/bin/env python3
"""Checks that the built program's memory doesn't grow with the routes to a product times the dates.

It draws banks in which many funds share their parts, and several ways for money to come free on
many dates. Each is compared with the sum of two smaller jobs: the same funds with no locks, and the
same locks with one route to each product.
"""
import random

from harness import command_for, day, example_application, example_bank, measure

rng = random.Random(1)


def fund(parts, locked_until=None):
    weights = dict.fromkeys(parts, 100 / len(parts))
    return {"contents": {"fund": weights}, "locked_until": locked_until}


def megabytes(locks, locks_are_hers, shares_funds, route_count):
    """Returns the peak memory for money that reaches each of 1,000 products by some routes."""
    bank = example_bank()
    products = bank["products"]
    parts = [f"p{n}" for n in range(1000)]
    products.update(dict.fromkeys(parts, fund(["acme"]) if shares_funds else products["acme"]))
    routes = [f"r{n}" for n in range(route_count)]
    products.update({id: fund(rng.sample(parts, len(parts))) for id in routes})
    products["all"] = fund(routes)

    application = example_application()
    customer = application["customer"]
    customer["goals"] = [{"name": "goal", "date": day(2 * n), "amount": 1} for n in range(200)]
    if locks_are_hers:
        customer["holdings"] = [
            {"product": "all", "amount": 1, "locked_until": end} for end in locks
        ]
    else:
        series = {f"s{n}": fund(["all"], end) for n, end in enumerate(locks)}
        products.update(series, ladder=fund(series))
        customer["holdings"] = [{"product": id, "amount": 100} for id in ["ladder", *series]]
        application["purchase"]["product"] = "ladder"

    done = measure(command_for(bank, application))
    assert "Amounts that would pass" in done.stdout, done.stderr
    return done.gigabytes * 1000


failures = []
for locks_are_hers in [True, False]:
    for shares_funds in [True, False]:
        locks = [day(rng.randrange(400)) for _ in range(rng.choice([100, 125, 200, 250]))]
        route_count = rng.choice([40, 50, 80, 100])
        shape = (locks_are_hers, shares_funds)
        apart = megabytes([None], *shape, route_count) + megabytes(locks, *shape, 1)
        together = megabytes(locks, *shape, route_count)
        if together > 2 * apart:
            name = f"{shape}, {route_count} routes"
            failures.append(f"{name}: {together:.0f} MB, against {apart:.0f}")

assert not failures, "\n".join(failures)
