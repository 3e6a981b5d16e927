# Reviews

Nothing below is still open. Both bugs are fixed. The owner changed the rules about money that she
can't sell, spending above her income and issuers that look alike, and kept the program's answers to
the other questions. README.md and NOTES.md have the rules as they are today.

## 2027-01-09, after the ticket about sales (4dd9f2c)

One bug was found, in speed. No verdict, range or figure broke the rules in README.md and NOTES.md,
but two of those rules disagree: see the owner's first question.

### What was tried
- 40,000 random applications against a new model in exact fractions, which was written from the
  rules. They had sales, locks at every level, plans, month ends and missing answers. The verdicts,
  the reasons and their figures, both ranges, `extra_saving` and the exposures all agreed.
- About 100 odd inputs: repeated, null, unknown and escaped keys, odd numbers and dates, files cut
  short or swapped, control characters in names, and odd values of `--amount`. Also a full disk.
- The largest amounts, in the years 0 and 9999. A sale from a million holdings, 100,000 goals on
  one date, and 50,000 assets with a lock on each, which all took under 2 s.
- A caller in another project, which used one `Bank` many times, and read back its own JSON.

### Bugs
1. **Locks on the bank's products are costly, even with no goals.**
   - *Input:* the bank from `wide_products()` in test/large.py, with `max_issuer_share` 100, no
     `issuer_exceptions`, and the first two scenarios of examples/bank.json 15 times each. Add 360
     products like `{"contents": {"fund": {"f4-0": 100}}, "locked_until": "2035-01-01"}`, one for
     each month from that date, as 30 years of a fixed-term product would give. Take
     examples/application.json, with no goals, a purchase of `f4-0`, and as its holdings 100 of each
     new product.
   - *Right answer:* the report in about 2 s and 0.17 GB. That's what it takes when she holds `f4-0`
     itself 360 times with those locks, and the two reports are the same to the byte. README.md says
     that "it takes many goals, with locks between them, to be costly".
   - *What it did:* 28 s and 1.2 GB. With 1,000 such products it took 69 s and 2.3 GB, or 97 s with
     the example's one goal, against under 3 s.

### For the owner to decide
Each of these follows README.md or NOTES.md, and could hurt a customer. The inputs are changes to
the files in examples/.

1. **Should money that she can't sell count toward a goal?** A goal counts the free part of a partly
   locked fund, but a sale of any of that fund is refused. If the refusal is right, the verdict goes
   against the spec's "money locked away beyond a goal's date never counts toward that goal". This
   bears on the open question in NOTES.md, which doesn't mention it.
   - Take `locked_until` off her `retirement` holding. It's then **suitable**, with 47,600.00 "that
     isn't locked" for the 39,000.00 that she needs on 2030-01-09. Of that, 10,650.00 is in
     `retirement`, and without it she's short. Now date the application 2030-01-09, and sell 1,000
     of `retirement`: "only 0.00 of retirement can be sold".
   - The purchase itself can be caught. Set `negligible_share` to 1, and add a fund of 99.5%
     treasury and 0.5% harbor-offices. With 50,000 in cash, no holdings and a `bearable_loss` of
     10,000, buying 40,000 of it is **suitable**. On the day of her 33,000 deposit she has 10,000 in
     cash, and a sale of the fund is refused, as it will be until 2035.
2. **Should she be asked when she spends more than she earns?** With `monthly_income` 500 beside her
   spending of 2,000, `--amount 12000` is **suitable**, with no question. At that rate she uses up
   54,000 before the deposit is due. She's asked only if she has a plan, even one that pays 0.01.
3. **Should `extra_saving` say when she can't afford it?** With an income that just equals her
   spending, she's still told to save 56.95 a month. She learns that it won't do only when she
   applies again with that plan.
4. **Should a switch that only lowers her risk be refused?** In switch.json, moving 10,000 from
   shares to treasury is unsuitable, though it cuts her worst loss from 22,500 to 18,500. The
   ticket's case 4 asks for this, but the report doesn't tell her that a larger sale would pass.

The gaps in rounding that NOTES.md names are real, but too small to hurt. A lock on 10^-24 of a
purchase was missed, and a range that should end at 5,242.88 ended at 5,242.87.

## 2027-01-09, a second look at the same code (9595545)

One more bug was found, also in speed, and no wrong verdict, range or figure. The code hasn't
changed, so the bug and the questions above are still open.

### What was tried
- 5,000 random applications, each against changed copies of itself. Reordering the input, halving
  holdings and plans, and moving a holding's lock to a fund around it changed no answer. A harsher
  scenario, a later lock or another goal never helped her, a higher `tolerated_loss` lifted no other
  reason, and a dropped answer never gave "suitable". `extra_saving` worked when entered as a plan,
  and a cent less didn't. The text had the same reasons and `passing` as the JSON.
- 3,649 changes to the two files: each value removed or given a wrong type, and keys in wrong places.
- Links, pipes, a FIFO, the report fed back in, other encodings, both files cut at every byte, and a
  file replaced during 2,000 runs. Each gave the right report, or exit 2.
- 100,000 calls on one `Bank` from several threads, with failing calls among them.
- Ten million fund parts, 500,000 tied issuers, 50,000 classes and a cycle of 200,000 funds, which
  each took under 5 s. Also thousands of scenarios, below.

### Bugs
1. **Thousands of scenarios take minutes, for a customer with one broad fund and one goal.** This
   matters to a bank that generates its scenarios, such as one like "Acme fails" for each issuer.
   - *Input:* examples/bank.json with the products from `wide_products()` in test/large.py,
     `max_issuer_share` 100, no `issuer_exceptions`, and only its first two scenarios. For each of
     the 9,000 issuers, add a copy of "Acme fails" that names that issuer. Take
     examples/application.json, with a purchase of `f4-0`, and 25,000 of `f4-0` as her one holding.
   - *Right answer:* the report in a few seconds. It takes 0.6 s without the added scenarios, and a
     plain Python script traced the funds and worked out all 9,002 scenarios in 1.5 s. Nothing limits
     their number, and README.md says that it takes many goals, with locks between them, to be costly.
   - *What it did:* 124 s, or 14 s with 1,000 of them. With 10,000 scenarios that give only class
     losses (equity `n % 100`, bond `n // 100`, property 30), it took 194 s. The script took 1.6 s, and
     gave the same 9,275 `goal` and `bearable_loss` reasons, to the cent.

### For the owner to decide
Each of these follows README.md or NOTES.md, and could hurt a customer. The inputs are changes to
the files in examples/.

1. **Should two issuers whose names look the same be refused?** Buying 10,000 of `acme-bond` is
   unsuitable, for her goal and for too much with Acme. Give that bond the issuer `"Acme "`, with a
   space at the end, and it's **suitable**, up to 15,050.00 in place of 5,312.50. The bond escapes
   both the issuer limit and "Acme fails". The only sign is two rows that both read "Acme".
2. **Should a fund's parts count toward its holding period?** With `invest_until` 2027-02-01, 5,000
   of `balanced` is unsuitable, since it should be held for 36 months. Add a fund that's 100%
   `balanced` and gives no `recommended_months`, and 5,000 of that is **suitable**.
3. **Should she be told that no saving would do, when a payment this month would?** Move her deposit
   to 2027-02-08, give a `monthly_income` of 4,000, and buy 4,000. She reads "No extra saving would
   cover your goals in time." With one payment of 250 on 2027-01-25, it's **suitable**. The report
   never says that it only considers a plan that begins a month from now.
4. **Should `extra_saving` be given before her spending is known?** With no `monthly_spending` and
   `--amount 34000`, she's told that 3.06 a month would cover her goals. Once she answers 2,000, it's
   169.73. She's asked for her spending, but isn't told that the figure depends on it.
5. **Should this month's earlier payments count against her income?** Give a `monthly_income` of
   3,000, which leaves 1,000, and payments of 1,000 on 2027-01-05 and on 2027-01-10. `--amount 15000`
   is **suitable** only because of the second, which January's income can't pay for. Had she applied
   on January 4, she'd have been asked about it.
6. **Should a trace of one issuer rule out a fund?** Add a holding of 20,000 of `acme`, and set
   `bearable_loss` to 30,000. She may buy up to 34,000 of `treasury`, but no amount of a fund of
   99.9999% treasury and 0.0001% acme. So with too much in one company, she's refused every broad
   fund that holds any of it. `negligible_share` doesn't apply here.
