# Investment suitability check

This is a library, with a small command, that a bank can use to judge whether a purchase suits a
customer. It looks through nested funds to see what she would really hold, tests her goals against
the bank's loss scenarios, and looks for contradictions in her answers. It returns **suitable**,
**unsuitable** or **needs clarification**, with the reasons, the range of amounts that would pass,
and how much more she'd have to save each month to cover her goals.

## Running the command

The command takes two JSON files, one from the bank and one about the customer. From this folder,
build it and try the examples:

    stet build
    tmp/main examples/bank.json examples/application.json

Here an adventurous customer wants to put 20,000 in a fund, but needs a house deposit in three
years. The report begins:

    Unsuitable
    Amounts that would pass: 500.00 to 12,931.03
    Extra saving that would cover your goals: 56.95 a month

    Against:
    - By "house deposit" you need 39,000.00 for your goals and reserve. After "market crash" you would have 36,950.00 that isn't locked.

You can try another amount with `--amount`, and get the report as JSON with `--json`:

    tmp/main examples/bank.json examples/application.json --amount 12000 --json

That report begins:

    {
      "verdict": "suitable",

A sale can pay for the purchase. The next customer has 50,000 in shares, which is more risk than she
can bear, and no cash beyond her reserve. She sells 20,000 of them to buy bonds:

    tmp/main examples/bank.json examples/switch.json

That cures her, so the report begins:

    Suitable
    Amounts that would pass: 0.01 to 20,000.00

The command exits with 0 for suitable, 1 for unsuitable, 3 for needs clarification, 2 for bad input,
and 4 if the output was lost.

## Calling the library

These commands make a project that uses the library, with a copy of the examples. Run them in
another folder, with `LIBRARY` set to this folder's full path.

```sh
stet new caller tool empty
cd caller
stet add "$LIBRARY" bank/suitability
cp "$LIBRARY"/examples/*.json src/
```

Then put this in src/main.stet:

```stet
import json
import bank/suitability { Application, Bank, Terms, assess }

const terms_json: [u8] = embed "bank.json"
const application_json: [u8] = embed "application.json"

fn main() {
  bank = Bank.new(json.decode_strict<Terms>(terms_json))
  assessment = assess(bank, json.decode_strict<Application>(application_json))
  Console.print("It's {assessment.verdict}.")
  if assessment.passing is some(range) { Console.print("She may buy up to {range.max}.") }
}
```

Now `stet run src/main.stet` prints:

```text
It's unsuitable.
She may buy up to 12931.03.
```

The library reads no files and no clock, and one `Bank` can serve any number of applications. An
`Assessment` has each reason as data, and `Report.new(assessment)` puts it into words. The file
suitability.stet lists all that a caller can use.

## The input

Money is in one currency, with up to two decimal places. A percentage is from 0 to 100, with up to
four. A date is written like `"2027-01-09"`. A field has to be given unless it's called optional or
has a default, which is shown in brackets.

### The bank's file

The bank gives its `products`, `criteria` and `scenarios`, as in examples/bank.json. Each product is
listed under its id.

| Field of a product | What it is |
|-|-|
| `contents` | An asset is like `{"asset": {"class": "bond", "issuer": "Acme"}}`. A fund gives each product in it a percentage, like `{"fund": {"acme": 40, "bonds": 60}}`. |
| `locked_until` (optional) | This is the first day on which the product can be sold. |
| `minimum_purchase` (0) | This is the least that may be bought. |
| `recommended_months` (0) | A buyer should be able to hold it for this long. |

| Field of the criteria | What it is |
|-|-|
| `classes` | Each class of assets has the `knowledge` that it takes, which is `unfamiliar`, `informed` or `experienced`. It also has a `max_share` (100), the percentage of all her money that may be in it. |
| `profiles` | Each of `cautious`, `balanced` and `adventurous` lists the `objectives` that go with that attitude, and a `min_loss` and a `max_loss` for her `tolerated_loss`. |
| `reserve_months` | She has to keep this many months of spending in cash, as her emergency reserve. |
| `max_issuer_share` | This percentage of all her money may be with one issuer. |
| `issuer_exceptions` (none) | These issuers have their own percentages, like `{"Treasury": 100}`. |
| `trades_for_experience` (1) | It takes this many trades to call herself experienced in a class. |
| `negligible_share` (0) | This percentage of a purchase may be in classes that she doesn't know. |

| Field of a scenario | What it is |
|-|-|
| `name` | The report calls the scenario by this name. |
| `class_losses` | Every class has the percentage that it loses. |
| `issuer_losses` (none) | These issuers have their own losses, like `{"Acme": 80}`. |
| `months_without_saving` (0) | She misses her payments up to and including the day that's this many months after the application's date. |

The file is bad input if two of its assets' issuers differ only in white space or the case of
letters. Names are otherwise compared exactly, so "Acme" and "Acme Inc" are two issuers, each with
its own limit and losses.

### The application

An application gives its `date`, the `purchase`, the `customer` and an optional `sale`, as in
examples/application.json and examples/switch.json. The purchase has a `product`, an `amount` and an
optional `locked_until`.

| Field of the customer | What it is |
|-|-|
| `cash` | This is the money that she has in no product. |
| `holdings` | Each has the same fields as the purchase, and its `amount` is today's value. |
| `goals` | Each has a `name`, a `date` and the `amount` that she needs then. |
| `saving_plans` (none) | Each is like `{"monthly": 500, "from": "2027-02-01", "until": "2056-12-01"}`. |
| `questionnaire` (optional) | Any of the answers below may be left out, and she's asked for it if it's needed. |

| Field of the questionnaire | What it is |
|-|-|
| `willingness` | Her `attitude` is `cautious`, `balanced` or `adventurous`. Her `objective` is `preservation`, `income`, `growth` or `speculation`. Her `tolerated_loss` is the percentage of all her money that she's willing to lose. |
| `bearable_loss` | She could lose this amount without changing how she lives. |
| `monthly_spending` | She spends this much in a month. |
| `monthly_income` | She earns this much in a month, after tax. She's asked for it only if she has some money yet to save. |
| `invest_until` | This is her horizon, the first day on which she may need the purchase's money. |
| `experience` | Each class has her `knowledge` and her number of `trades` (0), like `{"bond": {"knowledge": "informed"}}`. |

**Locks.** A holding or the purchase is wholly locked until the latest of its own lock, its
product's, and any lock on what that product holds at any depth. From that day on it's *free*, for
goals, staying invested, extra saving, the horizon and sales alike. A part with a weight of 0% locks
nothing, but any other locked part locks the whole fund, and `negligible_share` doesn't excuse it.
So a bank whose fund can be sold regardless lists its parts without locks.

**Sales.** A sale has a `product` and an `amount`. She sells just before she buys, at her holdings'
value, with no fee or tax, and the proceeds join her cash. She can sell only what she holds
directly, and only from holdings that are free on the application's date. A larger sale is bad
input. The whole report goes by her cash and holdings after the sale, and the ranges and `--amount`
vary only the purchase.

**Saving.** A plan pays on `from`, and on that day of each later month or a shorter month's last
day, up to and including `until`. Only payments after the application's date count. Someone who
lives on her savings lists those withdrawals as goals, and counts them in her income.

## The verdict

A purchase is **unsuitable** if it fails any of these tests.

| Test | It passes if |
|-|-|
| Amount | it's at least the product's minimum, and leaves her emergency reserve in cash |
| Goals | after each scenario, the money that's free on each goal's date and the payments that are made by then cover that goal, all earlier ones and the reserve |
| Ability | in each scenario, she loses no more than her `bearable_loss` |
| Willingness | in each scenario, she loses no more than her `tolerated_loss`, a share of all her money |
| Concentration | no class or issuer, across all her funds, is above the bank's share of all her money |
| Knowledge | the classes that she knows less well than the bank requires are, together, at most its `negligible_share` of the purchase |
| Horizon | the purchase is free by her `invest_until`, which also allows for its `recommended_months` |

The willingness and concentration tests skip any scenario, class or issuer that the purchase adds
nothing to. A past goal isn't tested. Nor is anything that needs a missing answer, so her reserve is
0 until she gives her spending.

Otherwise it **needs clarification** if an answer is missing, a goal or `invest_until` is in the
past, or she:

- gives an objective or a tolerated loss that's outside the bank's profile for her attitude,
- says that she can bear to lose more than her goals and reserve leave,
- spends more than her income, if she gives both,
- plans to save more in some calendar month than her income leaves after spending,
- says that she's experienced in a class, with too few trades, or
- plans to stay invested past a goal that, after one of the scenarios, she couldn't pay for without
  the purchase's money.

Otherwise it's **suitable**. NOTES.md has the finer points of these rules.

In the JSON report, `passing` is the range of suitable amounts, and `not_ruled_out` also includes
those that would need clarification. The `extra_saving` is the least that one more plan could pay
each month, from a month after the application's date to her last goal, to leave no `goal` or
`goal_before_horizon` reason at the amount that she asked for. It ignores her income, the other
tests and the largest total that plans may have. It's 0 if there's no such reason, and null if no
amount would do.

## What's proved, and what's only tested

SPEC.md has three rules, and each is proved for every assessment that the library returns.

1. **Willingness never makes up for an inability to bear the loss.** Unless she's refused, no
   scenario takes more than the `bearable_loss` that she gave, however willing she is.
2. **Exposures add up exactly to the money invested.** The tables by asset, class and issuer each
   add up, to the cent, to her holdings and to the purchase. Each amount is within a cent of what
   the funds' weights give.
3. **Money that's locked beyond a goal's date never counts toward that goal.** Unless she's refused,
   her cash, her saving and what she could sell on that date cover the goal, the earlier ones and
   the reserve.

It's also proved that the verdict, both ranges and the extra saving are just as described above,
though the proof of the extra saving leaves out a plan that's too large to enter. So are the other
rules that NOTES.md says must always hold, apart from the one about issuers. In src/proved.stet,
each rule's claims are under its name. Smaller claims are beside the code, such as the one that says
exactly when `assess` fails.

The proofs have two limits. Where they speak of what's inside a fund, they allow for rounding. That
allowance grows with the input, but with 1,000 holdings and a million funds and parts, it's only a
billionth of a cent on her holdings and a trillionth of the purchase. And they say nothing of a call
that never ends, or that panics because a check at run time found an overflow, a bad index or
products out of order.

These things are only tested:

- A bank with two spellings of one issuer is refused, and so is other bad input, while a valid bank
  is accepted.
- She's given the right reasons and errors, with the right figures and words, and the rows are in
  order.
- The command reads its JSON, prints its report and exits as described.
- The program is as fast and as small as it should be.

The tests also compare the program with plain models, one of which works in exact fractions on 2,100
random banks, and they run this page's examples. To check everything, run `stet prove --thorough`
and then `stet test --thorough --scripts`.

## What it costs

On a bank with 50,000 assets in 2,271 funds, an application with 200 holdings, 50 goals and 30
scenarios takes about 1 s. The cost grows with the products that her money reaches, times the dates
on which her holdings come free. Locks count as one date if no goal falls between them, so it takes
many goals, with locks between them, to be costly. This table is for a customer whose fund reaches
all of that bank's assets, with two scenarios.

| Goals, with a lock before each | Memory | Time |
|-|-|-|
| 0 | 0.17 GB | 0.3 s |
| 20 | 0.2 GB | 0.8 s |
| 120 | 0.4 GB | 3 s |
| 360 | 1.2 GB | 9 s |
| 1,000 | 2.3 GB | 21 s |

A scenario's cost grows with her goals, the classes and the issuers that it names, and not with her
assets or plans. With one goal, 10,000 scenarios take under 1 s on that bank. With 120 goals, a
scenario for each of its 9,000 issuers takes 0.9 GB and 4 s.

A plan costs the same however many payments it makes. A thousand plans take a few milliseconds, and
100,000 plans with 10,000 goals and 30 scenarios take 0.25 GB and 3 s.
