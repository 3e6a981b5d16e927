#!/usr/bin/env python3
"""Compares the built program with README.md's rules, in exact fractions, on random banks.

The claims could share a misreading with the code, and they don't say which reasons are given. This
follows every route through the funds, lists every payment, rounds nothing, and compares the reasons
too.
"""
import calendar
import json
import random
from bisect import bisect_right
from collections import Counter
from fractions import Fraction
from functools import cache

from harness import command_for, run

TODAY = "2027-01-31"
DATES = ["2027-01-30", TODAY, "2028-02-29", "2030-01-31", "2030-02-01", "2035-01-01", "9999-12-31"]
PLAN_DATES = ["2026-10-30", "2026-12-31", "2027-02-01", "2027-07-31", "2028-02-28", *DATES[:-1]]
CLASSES = ["bond", "equity", "property"]
ISSUERS = ["Acme", "Globex", "Initech"]
KNOWLEDGE = ["unfamiliar", "informed", "experienced"]
CENT = Fraction(1, 100)
rng = random.Random(1)


def exact(number):
    return Fraction(str(number))


def rarely(value, otherwise=None, one_in=8):
    return value if rng.randrange(one_in) == 0 else otherwise


def random_product(ids):
    if len(ids) < 3:
        contents = {"asset": {"class": rng.choice(CLASSES), "issuer": ISSUERS[len(ids)]}}
    else:
        parts = rng.sample(ids[-4:], rng.randint(1, 3))
        step = rng.choice([1, 50_000])
        cuts = [0, *sorted(rng.randrange(0, 1_000_001, step) for _ in parts[1:]), 1_000_000]
        contents = {"fund": {id: (b - a) / 10_000 for id, a, b in zip(parts, cuts, cuts[1:])}}
    return {
        "contents": contents,
        "locked_until": rarely(rng.choice(DATES)),
        "minimum_purchase": rarely(1000, 0),
        "recommended_months": rarely(rng.choice([13, 36, 37]), 0, one_in=4),
    }


def random_bank():
    products = {}
    for number in range(rng.randint(3, 10)):
        products[f"p{number}"] = random_product(list(products))
    profile = {"min_loss": 5, "max_loss": 40, "objectives": ["growth"]}
    criteria = {
        "classes": {
            each: {"knowledge": rng.choice(KNOWLEDGE), "max_share": rarely(30, 100, one_in=4)}
            for each in CLASSES
        },
        "profiles": {
            "cautious": {"min_loss": 0, "max_loss": 5, "objectives": ["income"]},
            "balanced": profile,
            "adventurous": {**profile, "min_loss": 20, "max_loss": 100},
        },
        "reserve_months": rng.choice([0, 3]),
        "max_issuer_share": rarely(25, 100, one_in=4),
        "issuer_exceptions": rarely({"Acme": rng.choice([10, 100])}, {}, one_in=4),
        "trades_for_experience": 5,
        "negligible_share": rng.choice([0, 10, 50]),
    }
    scenarios = [
        {
            "name": f"s{number}",
            "class_losses": {each: rng.choice([0, 10, 33.3333, 40]) for each in CLASSES},
            "issuer_losses": rarely({"Globex": rng.choice([5, 100])}, {}, one_in=3),
            "months_without_saving": rng.choice([0, 0, 1, 6, 13, 36, 200_000]),
        }
        for number in range(rng.randint(1, 3))
    ]
    return {"products": products, "criteria": criteria, "scenarios": scenarios}


def random_application(ids):
    def money(most, least=0):
        cents = rng.randrange(least * 100, most * 100, rng.choice([1, 50_000]))
        return cents / 100

    def holding():
        lock = rarely(rng.choice(DATES))
        return {"product": rng.choice(ids), "amount": money(5000), "locked_until": lock}

    def answer(value):
        return rarely(None, value, one_in=30)

    def coming_date():
        return rarely(DATES[0], rng.choice(DATES[1:]), one_in=20)

    def plan():
        first, last = sorted(rng.choices(PLAN_DATES, k=2))
        return {"monthly": rarely(0, money(rng.choice([20, 300]))), "from": first, "until": last}

    experience = {
        each: {
            "knowledge": rarely(rng.choice(KNOWLEDGE), "experienced"),
            "trades": rarely(4, 5, one_in=30),
        }
        for each in CLASSES
        if answer(True)
    }

    # A beginner has gaps in several classes at once.
    for each in rarely(list(experience), [], one_in=5):
        experience[each]["knowledge"] = rng.choice(KNOWLEDGE[:2])
        if rng.randrange(3) == 0:
            del experience[each]

    questionnaire = {
        "willingness": {
            "attitude": answer(rarely(rng.choice(["cautious", "adventurous"]), "balanced")),
            "objective": answer("growth"),
            "tolerated_loss": answer(rng.choice([5, 20, 40])),
        },
        "bearable_loss": answer(money(6000)),
        "monthly_spending": answer(money(1000)),
        "monthly_income": rarely(None, money(4000), one_in=15),
        "invest_until": answer(coming_date()),
        "experience": experience,
    }
    customer = {
        "cash": money(18_000, least=3000),
        "holdings": [holding() for _ in range(rng.randrange(4))],
        "goals": [
            {"name": str(number), "date": coming_date(), "amount": money(6000)}
            for number in range(rng.randrange(4))
        ],
        "questionnaire": questionnaire,
        "saving_plans": [plan() for _ in range(rng.randrange(4))],
    }
    return {"date": TODAY, "customer": customer, "purchase": holding()}


def locks(bank, id):
    """Yields the lock on a product, and on each thing that it holds some of, at any depth."""
    product = bank["products"][id]
    yield product["locked_until"] or TODAY
    for part, weight in product["contents"].get("fund", {}).items():
        if weight > 0:
            yield from locks(bank, part)


def free_day(bank, holding):
    return max(TODAY, holding["locked_until"] or TODAY, *locks(bank, holding["product"]))


def routes(bank, id, amount, free_on):
    """Yields the asset, the money and the day that it's free, for each route to an asset."""
    product = bank["products"][id]
    if "asset" in product["contents"]:
        yield {"id": id, **product["contents"]["asset"]}, amount, free_on
    for part, weight in product["contents"].get("fund", {}).items():
        yield from routes(bank, part, amount * exact(weight) / 100, free_on)


def trace(bank, holdings):
    return [
        route
        for each in holdings
        for route in routes(bank, each["product"], exact(each["amount"]), free_day(bank, each))
    ]


def total(lots, **wanted):
    return sum(money for asset, money, _ in lots if wanted.items() <= asset.items())


def free_by(lots, day):
    return sum(money for _, money, free_on in lots if free_on <= day)


def after(scenario, lots):
    def loss(asset):
        of_issuer = scenario["issuer_losses"].get(asset["issuer"], 0)
        return exact(max(scenario["class_losses"][asset["class"]], of_issuer)) / 100

    return [(asset, money * (1 - loss(asset)), free_on) for asset, money, free_on in lots]


def plus_months(date, months):
    """Past the calendar's end, it returns a text that's after every date."""
    year, month, day = map(int, date.split("-"))
    year, month = divmod(year * 12 + month - 1 + months, 12)
    if year > 9999:
        return "never"
    return f"{year}-{month + 1:02}-{min(day, calendar.monthrange(year, month + 1)[1]):02}"


@cache
def pay_days(first, last):
    days = []
    while (day := plus_months(first, len(days))) <= last:
        days.append(day)
    return days


def saved(customer, scenario, day):
    """With no scenario, no payment is missed."""
    last_missed = plus_months(TODAY, scenario["months_without_saving"] if scenario else 0)
    money = 0
    for plan in customer["saving_plans"]:
        days = pay_days(plan["from"], plan["until"])
        count = max(0, bisect_right(days, day) - bisect_right(days, last_missed))
        money += exact(plan["monthly"]) * count
    return money


def saving_by_month(customer):
    months = Counter()
    for plan in customer["saving_plans"]:
        for day in pay_days(plan["from"], plan["until"]):
            if day > TODAY:
                months[day[:7]] += exact(plan["monthly"])
    return months


def money_text(money):
    return f"{float(money // CENT * CENT):,.2f}"


def income_questions(customer):
    """Returns the words of each question about her income, by its code."""
    months, answers = saving_by_month(customer), customer["questionnaire"]
    income, spending = answers["monthly_income"], answers["monthly_spending"]
    if income is None and any(months.values()):
        return {"monthly_income_unanswered": "How much do you earn in a month, after tax?"}
    questions = {}
    if income is not None and spending is not None:
        income, spending = exact(income), exact(spending)
        if spending > income:
            questions["spending_above_income"] = (
                f"You spend {money_text(spending)} a month, "
                f"but your income is {money_text(income)}."
            )
        left = max(0, income - spending)
        if month := min((each for each in months if months[each] > left), default=None):
            questions["saving_above_income"] = (
                f"You plan to save {money_text(months[month])} in {month}, "
                f"but your income leaves {money_text(left)} after spending."
            )
    return questions


def reasons(bank, application, amount, extra_plans=()):
    """Returns the codes of the reasons against an amount, and of the things to clarify.

    Extra plans count toward her goals, and aren't compared with her income.
    """
    criteria = bank["criteria"]
    customer, purchase = application["customer"], application["purchase"]
    answers, product = customer["questionnaire"], bank["products"][purchase["product"]]
    held = trace(bank, customer["holdings"])
    unit = trace(bank, [{**purchase, "amount": 1}])
    lots = held + [(asset, share * amount, free_on) for asset, share, free_on in unit]
    cash = exact(customer["cash"]) - amount
    wealth = cash + total(lots)
    reserve = exact(answers["monthly_spending"] or 0) * criteria["reserve_months"]
    goals = [goal for goal in customer["goals"] if goal["date"] >= TODAY]
    negligible = exact(criteria["negligible_share"]) / 100
    against, unclear = Counter(), Counter()

    def needed(day):
        return reserve + sum(exact(goal["amount"]) for goal in goals if goal["date"] <= day)

    def lacking(scenario, day):
        saver = {"saving_plans": [*customer["saving_plans"], *extra_plans]}
        return needed(day) - saved(saver, scenario, day)

    def of_wealth(percent):
        return wealth * exact(percent) // 1 * CENT

    given = {**answers["willingness"], **answers}
    del given["monthly_income"]
    unclear.update(list(income_questions(customer)))
    unclear.update(f"{topic}_unanswered" for topic, value in given.items() if value is None)
    profile = criteria["profiles"].get(given["attitude"])
    objective, tolerated = given["objective"], given["tolerated_loss"]
    objective_fits = profile and objective in profile["objectives"]
    loss_fits = profile and tolerated and profile["min_loss"] <= tolerated <= profile["max_loss"]
    unclear["objective_against_attitude"] = bool(profile and objective and not objective_fits)
    unclear["loss_against_attitude"] = bool(profile and tolerated and not loss_fits)
    unclear["goal_is_past"] = len(customer["goals"]) - len(goals)
    bearable = answers["bearable_loss"]
    if bearable is not None:
        taken = [lacking(each, goal["date"]) for each in bank["scenarios"] for goal in goals]
        unclear["bearable_above_spare"] = exact(bearable) > max(0, wealth - max([reserve, *taken]))

    against["minimum_purchase"] = amount < max(CENT, product["minimum_purchase"])
    against["cash"] = cash < 0
    against["reserve"] = reserve > 0 and cash < reserve
    for scenario in bank["scenarios"]:
        left = after(scenario, lots)
        loss = total(lots) - total(left)
        against["bearable_loss"] += bearable is not None and loss > exact(bearable)
        if objective_fits and loss_fits and total(after(scenario, unit)) < 1:
            against["tolerated_loss"] += loss > of_wealth(tolerated)
        for goal in goals:
            against["goal"] += cash + free_by(left, goal["date"]) < lacking(scenario, goal["date"])

    for issuer in ISSUERS:
        most = of_wealth(criteria["issuer_exceptions"].get(issuer, criteria["max_issuer_share"]))
        if total(unit, issuer=issuer) > 0:
            against["issuer_share"] += total(lots, issuer=issuer) > most

    short, unanswered = {}, {}
    for name, listed in criteria["classes"].items():
        share, stated = total(unit, **{"class": name}), answers["experience"].get(name)
        if share > 0:
            most = of_wealth(listed["max_share"])
            against["class_share"] += total(lots, **{"class": name}) > most
        if stated and stated["knowledge"] == "experienced":
            too_few = stated["trades"] < criteria["trades_for_experience"]
            unclear["experience_without_trades"] += too_few
        if share > 0 and listed["knowledge"] != "unfamiliar":
            if not stated:
                unanswered[name] = share
            elif KNOWLEDGE.index(stated["knowledge"]) < KNOWLEDGE.index(listed["knowledge"]):
                short[name] = share

    if sum(short.values()) > negligible:
        against["lacks_knowledge"] = len(short)
    if sum(short.values()) + sum(unanswered.values()) > negligible:
        unclear["knowledge_unanswered"] = len(unanswered)

    horizon = answers["invest_until"]
    unclear["horizon_is_past"] = bool(horizon and horizon < TODAY)
    if horizon and horizon >= TODAY:
        against["locked_past_horizon"] = free_day(bank, purchase) > horizon
        against["horizon_too_short"] = horizon < plus_months(TODAY, product["recommended_months"])
        for day in (goal["date"] for goal in goals if goal["date"] < horizon):
            unclear["goal_before_horizon"] += any(
                cash + free_by(after(scenario, held), day) < lacking(scenario, day)
                for scenario in bank["scenarios"]
            )

    return sorted(against.elements()), sorted(unclear.elements())


def other_money(bank, application, day):
    """Returns how a question about her horizon has to end, for a goal on this day."""
    customer = application["customer"]
    held = trace(bank, customer["holdings"])

    def left_by(scenario):
        return free_by(after(scenario, held), day) + saved(customer, scenario, day)

    worst = min(bank["scenarios"], key=left_by)
    cash = exact(customer["cash"]) - exact(application["purchase"]["amount"])
    money = money_text(cash + left_by(worst))
    included = last_sentence(saved(customer, worst, day))
    if left_by(worst) == free_by(held, day) + saved(customer, None, day):
        return f"and your other free money is {money}.{included}"
    return f'and after "{worst["name"]}" your other free money would be {money}.{included}'


def last_sentence(money):
    return f" That includes {money_text(money)} that you have yet to save." if money else ""


def check_extra_saving(bank, application, extra):
    """Tries the plan that she's told about, and one of a cent less. Returns the kind of answer."""
    last = max([TODAY, *(goal["date"] for goal in application["customer"]["goals"])])

    def covers(monthly):
        plan = {"monthly": monthly, "from": plus_months(TODAY, 1), "until": last}
        found = reasons(bank, application, exact(application["purchase"]["amount"]), [plan])
        return not {"goal", "goal_before_horizon"} & {*found[0], *found[1]}

    if extra is None:
        assert not covers(10**13)
        return "no extra saving would do"
    assert covers(extra) and (extra == 0 or not covers(extra - CENT)), extra
    return "extra saving" if extra else "no extra saving is needed"


def verdict(against, unclear):
    return "unsuitable" if against else "needs_clarification" if unclear else "suitable"


def assess(bank, application):
    return run(command_for(bank, application, "--json"), timeout=60)


def check(bank, application):
    """Returns the verdict, the reasons' codes and the kind of extra saving, once checked."""
    done = assess(bank, application)
    assert done.stderr == "", done.stderr
    report = json.loads(done.stdout, parse_float=Fraction)

    amount = exact(application["purchase"]["amount"])
    expected = reasons(bank, application, amount)
    codes = tuple(sorted(each["code"] for each in report[key]) for key in ["against", "to_clarify"])
    assert codes == expected, (codes, expected)
    assert report["verdict"] == verdict(*expected)
    assert done.returncode == {"suitable": 0, "unsuitable": 1}.get(report["verdict"], 3)

    customer = application["customer"]
    for each in report["against"] + report["to_clarify"] + report["closest_limits_met"]:
        code, message, quoted = each["code"], each["message"], each["message"].split('"')
        if code == "goal_before_horizon":
            day = customer["goals"][int(quoted[1])]["date"]
            assert message.endswith(other_money(bank, application, day)), each
        elif code == "goal":
            day = customer["goals"][int(quoted[1])]["date"]
            money = saved(customer, bank["scenarios"][int(quoted[3][1:])], day)
            assert message.endswith(f"that isn't locked.{last_sentence(money)}"), each
        elif code in ["spending_above_income", "saving_above_income"]:
            assert message == income_questions(customer)[code], each

    ranges = {"passing": ["suitable"], "not_ruled_out": ["suitable", "needs_clarification"]}
    for key, allowed in ranges.items():
        ends = report[key]
        low, high = (ends["min"], ends["max"]) if ends else (1000, CENT)
        for tried in [low - CENT, low, amount, high, high + CENT]:
            is_inside = bool(ends) and low <= tried <= high
            is_allowed = verdict(*reasons(bank, application, tried)) in allowed
            assert is_allowed == is_inside, (key, tried)

    held = trace(bank, application["customer"]["holdings"])
    added = trace(bank, [application["purchase"]])
    for key, field in {"assets": "id", "classes": "class", "issuers": "issuer"}.items():
        for row in report["exposures"][key]:
            assert abs(row["held"] - total(held, **{field: row["name"]})) <= CENT, row
            assert abs(row["added"] - total(added, **{field: row["name"]})) <= CENT, row

    extra = check_extra_saving(bank, application, report["extra_saving"])
    return {report["verdict"], extra, *codes[0], *codes[1]}


def random_seller(ids):
    """She often has several holdings of what she sells, and sells about all of some of them."""
    application = random_application(ids)
    holdings, product = application["customer"]["holdings"], rng.choice(ids)
    amount = 0
    for each in holdings:
        if rng.randrange(4) > 0:
            each["product"] = product
            amount += exact(each["amount"]) * rarely(0, 1, one_in=4)
    amount = rng.choice([amount, amount, amount + CENT, amount * 100 // 3 * CENT])
    return {**application, "sale": {"product": product, "amount": float(amount)}}


def check_sale(bank, application):
    """Compares the report with the one for her cash and holdings as edited by hand.

    Returns the verdict, or why the sale is refused.
    """
    product, amount = application["sale"]["product"], exact(application["sale"]["amount"])
    customer = application["customer"]
    kept, held, free = [], 0, 0
    for each in customer["holdings"]:
        money = exact(each["amount"])
        held += money if each["product"] == product else 0
        if each["product"] == product and free_day(bank, each) == TODAY:
            free += money
        else:
            kept.append(each)

    done = assess(bank, application)
    if amount > free:
        assert (done.returncode, done.stdout) == (2, ""), done
        assert f"only {money_text(free)} of {product} can be sold" in done.stderr, done.stderr
        return "more than she holds" if amount > held else "locked"

    kept.append({"product": product, "amount": float(free - amount), "locked_until": None})
    customer = {**customer, "cash": float(exact(customer["cash"]) + amount), "holdings": kept}
    by_hand = {"date": TODAY, "customer": customer, "purchase": application["purchase"]}
    check(bank, by_hand)
    expected = assess(bank, by_hand)
    assert (done.returncode, done.stdout, done.stderr) == (expected.returncode, expected.stdout, "")
    return json.loads(done.stdout)["verdict"] if amount else "nothing sold"


def outcomes(count, application_for, check_one):
    for _ in range(count):
        bank = random_bank()
        application = application_for(list(bank["products"]))
        try:
            yield check_one(bank, application)
        except AssertionError:
            print(json.dumps(bank), json.dumps(application), sep="\n")
            raise


seen = Counter(each for found in outcomes(1500, random_application, check) for each in found)

# There are 3 verdicts, 11 reasons against, 17 things to clarify and 3 kinds of extra saving, and
# each has to come up.
assert len(seen) == 3 + 11 + 17 + 3 and min(seen.values()) >= 10 and seen["suitable"] >= 100, seen

# A sale gets one of 3 verdicts, is of nothing, or is refused for one of 2 causes.
sales = Counter(outcomes(600, random_seller, check_sale))
assert len(sales) == 3 + 1 + 2 and min(sales.values()) >= 10, sales
