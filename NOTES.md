# Notes

## Rules that must always hold
1. **Ability.** Being willing to take risks never gets me an investment whose loss I can't bear.
2. **Exposures.** My exposures, traced through any nesting of funds, add up exactly to the money that I have invested, after any sale.
3. **Locks.** Locked money is never relied on. Money counts toward a goal only if I could sell it on the goal's date, and I'm never told "suitable" for a purchase that I couldn't sell on the day that I said I could wait for.
4. **Goals.** No money or payment is ever counted toward two goals, or toward a goal and my emergency reserve. No payment counts toward a goal that's due before it, or in a scenario that stops it.
5. **Ranges.** Every amount in the range that I'm given would pass, and no amount outside it would.
6. **Verdict.** I'm never told "suitable" while my answers are missing or contradict each other, and I'm never refused without a reason.
7. **Knowledge.** I'm never told "suitable" if more than the bank's negligible share of my purchase, all together, is in classes that I haven't said I know well enough.
8. **Staying invested.** I'm never told "suitable" if one of the bank's scenarios would make me sell the purchase, to pay for a goal, before the day that I said I could wait for.
9. **Income.** I'm never told "suitable" while I say that I spend more than I earn, or plan to save more than my income leaves.
10. **Extra saving.** The extra saving that I'm told would cover my goals, and a cent less wouldn't.
11. **Sales.** I can never sell more than I hold, nor any money that's locked, and my cash gains, to the cent, what my holdings lose.
12. **Issuers.** One issuer's risk is never split between names that differ only in spacing or capitals.

## Other rules that a user would notice
- Payments are cash and earn nothing. Expected returns never count toward a goal, and nor does income that's in no plan.
- Saving never pays for the purchase or the cash reserve, and isn't part of "all her money" for any limit. A missed payment is never made up, and isn't a loss in the ability and willingness tests.
- What her goals and reserve leave is the least, over every goal that isn't past and every scenario, of all her money plus the payments by that goal's date, less all that she needs by then. It's never more than all her money less the reserve, nor below 0.
- She's asked about her plans once, for the earliest calendar month whose payments to come are more than her income leaves after spending, whatever the scenarios stop.
- The plan behind `extra_saving` is like any other. If the application is dated January 31, it begins on February 28, and pays on the 28th from then on.
- A sale of 0 is accepted for any product that the bank lists, even one that she doesn't hold or that's locked. She may sell and buy the same product, and `minimum_purchase` and `recommended_months` don't apply to a sale.
- If a goal is uncovered or her loss is unbearable after any sale and before she buys, no purchase is suitable, not even one that adds no risk.
- Cash loses nothing in any scenario, and has no issuer. Holdings pay for the purchase, or count toward the reserve, only as far as her `sale` turns them into cash.
- A scenario's whole loss applies to every goal, however near or far, and locked money takes the loss too. An issuer's loss applies only where it's worse than its class's.
- An answer that's in question doesn't refuse her: there's no willingness test until those three answers agree, and no horizon test without a usable date. Her plans and her reserve count as she gave them while her income is in question.
- Of the purchase's classes that take some knowledge, one is *short* if her answer is below what it takes, and *unanswered* if she gave none. If the short ones together are more than the bank's `negligible_share`, it's unsuitable, and each is named, however small. If the short and the unanswered together are more than that share, she's asked about each unanswered one. A class that the purchase has 0% of is never named.
- For a goal before her horizon, her other free money is the cash that's left, what a scenario leaves of the holdings that are free on its date, and the payments by then that it doesn't stop. If that falls short, she gets one question for the goal. It names the scenario that leaves her least, or the first listed of those that tie, and names none if no scenario takes any of that money. Stopping a payment counts as taking some.
- A month from the 31st ends on the last day of a shorter month, so January 31 to February 28 is one month.
- Only the purchased product's own `minimum_purchase` and `recommended_months` apply, and not those of its parts. The smallest purchase is 0.01.
- Exactly meeting a limit passes, apart from the rounding below. A limit that's a share of her money is rounded down to a cent.
- Money is traced in units of 10^-18 of a cent, and rounded to cents only to be shown. So a row of exposures may be a cent away from the same money in another table. The tests judge the traced money, in which funds that are nested four or more deep can move a few of those units between assets. A scenario's loss is rounded up to that unit once on her holdings, and once on each cent of the purchase. That's close enough for the rules above, though a range can end a cent early.
- Input is refused, with no verdict, for an unknown field, product, class or issuer, a fund that holds itself or whose weights aren't exactly 100%, a scenario that leaves out a class, no scenarios, a negative `months_without_saving`, or a plan whose `until` is before its `from`. Her experience in a class that the bank doesn't list is accepted.
- For issuers that look alike, white space is whatever Unicode calls that, which leaves out the zero-width space. Case is ignored in any alphabet, so ß matches SS, and the Turkish ı and İ match i. Accents count, and so does whether one was typed as a separate character.
- There are no negative weights or gains: a bank lists a leveraged product as an asset, in a class of its own.
- Any one amount, all her money, all her goals together, and all her payments to come may each be at most 10,000,000,000,000, which keeps the arithmetic from overflowing. The number of goals or plans isn't limited, and nor is `months_without_saving`.
