# Notes

## Open questions about the spec

- **How is a percentage rounded?** To the nearest centavo, with halves going up, once for the whole
  payment. A contract that rounds another way shows up under the cause "rounding".
- **May a minimum fee be more than the payment?** Yes. The rule is applied as it's written, so a
  payment of 0.05 under a minimum of 0.10 has a fee of 0.10, and its net is negative.
- **Are refunds in the statement?** They're taken not to be. A negative amount or fee is refused.
- **Which installments take the odd centavos?** The first ones take one each. Some acquirers put
  them all on the first installment instead.

## Rules that must always hold

1. Every payment gets exactly the rule and fee that a plain top-to-bottom search gives, or is listed
   as unmatched.
2. A rule never applies outside its dates.
3. A payment's installments add up to the payment, to the centavo.
4. A fee is never below its rule's minimum or above its cap.
5. A cheaper rate is only shown if it really costs less, and changing that one thing would get it.
6. No payment is skipped. A file with a bad row is refused whole, with that row's line.
