# Notes

## Open questions for the owner
SPEC.md is a brief, so these were decided here, each on the side that is safer for the customer.
- **Should future income count toward a goal?** It doesn't, and nor do returns. A goal's amount is what she needs from the money that she has today.
- **Does a lock inside a fund bind the fund's owner?** It does. If a tenth of a fund is in something that's locked until 2035, a tenth of her money is locked until then, even if the outer fund deals daily.
- **What if a goal is uncovered, or her loss unbearable, before she buys anything?** Then no purchase is suitable, not even one that adds no risk.

## Rules that must always hold
1. Being willing to take risks never gets me an investment whose loss I can't bear.
2. My exposures, traced through any nesting of funds, add up exactly to the money that I invested.
3. Money that's locked away beyond a goal's date never counts toward that goal.
4. The same money is never counted toward two goals, or toward a goal and my emergency reserve.
5. Every amount in the range that I'm given would pass, and no amount outside it would.
6. I'm never told "suitable" while my answers are missing or contradict each other, and I'm never refused without a reason.
