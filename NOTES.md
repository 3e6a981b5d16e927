# Notes

## Open questions for the owner
SPEC.md is a brief, so these were decided here. The first three are on the side that is safer for the customer.
- **Should future income count toward a goal?** It doesn't, and nor do returns. A goal's amount is what she needs from the money that she has today.
- **Does a lock inside a fund bind the fund's owner?** It does. If a tenth of a fund is in something that's locked until 2035, a tenth of her money is locked until then, even if the outer fund deals daily.
- **What if a goal is uncovered, or her loss unbearable, before she buys anything?** Then no purchase is suitable, not even one that adds no risk.
- **Should `negligible_share` apply to all the classes that she doesn't know together?** It applies to each by itself. At 10%, a fund of ten classes with 10% each is suitable for someone who knows none of them. Adding them up would refuse it. The default, 0, lets nothing through.
- **Should she be able to wait until her horizon after a loss too?** That's judged at today's values. So a purchase can be suitable though, after a crash in her other holdings, she would have to sell it early to pay for a goal. The alternative is to ask her about that.
- **Is rounding at 10^-18 of a cent close enough to "never" in rule 3?** A lock on less of a purchase than that share can be missed: with 0.0001% of 0.0001% of 0.0001% of 0.0001% of it locked, it all counts as free. Rounding can also end a range a cent early: if 5,242.88 would lose exactly the 0.01 that she can bear, through three levels of funds, it's refused. Exact fractions would mend both, but their digits grow with each level of nesting.
- **Should an application's goals be limited in number?** They aren't. Hundreds of goals with locked holdings between them, in funds that reach 50,000 assets, take gigabytes (README.md). A service that's open to customers should have a limit.

## Rules that must always hold
1. Being willing to take risks never gets me an investment whose loss I can't bear.
2. My exposures, traced through any nesting of funds, add up exactly to the money that I invested.
3. Money that's locked away beyond a goal's date never counts toward that goal.
4. The same money is never counted toward two goals, or toward a goal and my emergency reserve.
5. Every amount in the range that I'm given would pass, and no amount outside it would.
6. I'm never told "suitable" while my answers are missing or contradict each other, and I'm never refused without a reason.

## Other rules that a user would notice
- Cash loses nothing in any scenario, and has no issuer. Holdings are never sold to pay for the purchase, and don't count toward the reserve.
- A scenario's whole loss applies to every goal, however near or far, and locked money takes the loss too. An issuer's loss applies only where it's worse than its class's.
- The willingness and concentration tests ignore a scenario, class or issuer that the purchase adds nothing to.
- An answer that's in question doesn't refuse her: there's no willingness test until those three answers agree, no horizon test without a usable date, and no reserve until she gives her spending. A past goal is asked about, and not tested.
- A class, or a part locked past her horizon, that's at most the bank's `negligible_share` of the purchase is let through the knowledge and horizon tests. Goals never ignore a lock.
- A month from the 31st ends on the last day of a shorter month, so January 31 to February 28 is one month.
- Only the purchased product's own `minimum_purchase` and `recommended_months` apply, and not those of its parts. The smallest purchase is 0.01.
- Exactly meeting a limit passes, apart from the rounding below. A limit that's a share of her money is rounded down to a cent.
- Money is traced in units of 10^-18 of a cent, and rounded to cents only to be shown. So a row of exposures may be a cent away from the same money in another table. The tests judge the traced money, in which funds that are nested four or more deep can move a few of those units between assets, or across a lock. A scenario's loss is rounded up to that unit once on her holdings, and once on each cent of the purchase.
- Input is refused, with no verdict, for an unknown field, product, class or issuer, a fund that holds itself or whose weights aren't exactly 100%, a scenario that leaves out a class, or no scenarios. Her experience in a class that the bank doesn't list is accepted.
- Names are compared exactly, so "Acme" and "ACME" are two issuers. There are no negative weights or gains: a bank lists a leveraged product as an asset, in a class of its own.
- Any one amount, all her money, and all her goals together may each be at most 10,000,000,000,000, which keeps the arithmetic from overflowing.
