TOTALS
                payments    amount  charged    due  difference
  correct              3  2,479.90    81.96  81.96        0.00
  overcharged          6  4,573.50    96.74  71.71       25.03
  undercharged         1    200.00     3.98   5.58       -1.60
  unmatched            1     35.00     0.70

OVERCHARGES, BY LIKELY CAUSE
  The cap wasn't applied: 1 payment, 15.00 too much
    id   date        card   merchant      amount  inst.  rule     due  charged  difference
    p03  2026-01-05  debit  moveis-rio  2,400.00      1  debit  15.00    30.00       15.00

  Unexplained: 1 payment, 5.15 too much
    id   date        card    merchant      amount  inst.  rule            due  charged  difference
    p11  2026-01-15  credit  moveis-rio  1,500.00      1  credit-large  35.85    41.00        5.15

  Used the rule for another number of installments: 1 payment, 3.60 too much
    id   date        card    merchant    amount  inst.  rule          due  charged  difference  rule used
    p09  2026-01-13  credit  moveis-rio  600.00      6  credit-2-6  19.14    22.74        3.60  credit-7-12

  Priced each installment by itself: 1 payment, 1.00 too much
    id   date        card    merchant   amount  inst.  rule         due  charged  difference
    p07  2026-01-09  credit  loja-azul   10.00      3  credit-2-6  0.50     1.50        1.00

  Used a rule further down the table: 1 payment, 0.27 too much
    id   date        card    merchant     amount  inst.  rule            due  charged  difference  rule used
    p04  2026-01-06  credit  padaria-sol   45.00      1  bakery-credit  0.99     1.26        0.27  credit

  Rounded the wrong way: 1 payment, 0.01 too much
    id   date        card   merchant     amount  inst.  rule    due  charged  difference
    p08  2026-01-12  debit  padaria-sol   18.50      1  debit  0.23     0.24        0.01

UNDERCHARGES, BY LIKELY CAUSE
  Used a rule that had expired: 1 payment, 1.60 too little
    id   date        card    merchant   amount  inst.  rule     due  charged  difference  rule used
    p01  2026-01-02  credit  loja-azul  200.00      1  credit  5.58     3.98       -1.60  launch-promo

RULES THAT NEVER APPLIED
  rule          why
  launch-promo  no payment is within its dates
  bakery-debit  it fits 1 payment, but an earlier rule always came first

ONE STEP FROM A CHEAPER RATE
  With another number of installments: 3 payments, 22.22 to save
    id   date        card    merchant      amount  inst.  rule           due  cheaper rule  its fee  saving  it needs
    p06  2026-01-08  credit  moveis-rio  1,400.00      7  credit-7-12  53.06  credit-large    33.46   19.60  1
    p09  2026-01-13  credit  moveis-rio    600.00      6  credit-2-6   19.14  credit          16.74    2.40  1
    and 1 more

  With another amount: 2 payments, 4.80 to save
    id   date        card    merchant    amount  inst.  rule      due  cheaper rule  its fee  saving  it needs
    p05  2026-01-07  credit  moveis-rio  999.90      1  credit  27.90  credit-large    23.90    4.00  from 1,000.00
    p01  2026-01-02  credit  loja-azul   200.00      1  credit   5.58  credit-large     4.78    0.80  from 1,000.00

  On another date: 4 payments, 15.69 to save
    id   date        card    merchant      amount  inst.  rule            due  cheaper rule  its fee  saving  it needs
    p05  2026-01-07  credit  moveis-rio    999.90      1  credit        27.90  launch-promo    19.90    8.00  2025-11-01 to 2025-12-31
    p11  2026-01-15  credit  moveis-rio  1,500.00      1  credit-large  35.85  launch-promo    29.85    6.00  2025-11-01 to 2025-12-31
    and 2 more

  With another card type: 4 payments, 39.76 to save
    id   date        card    merchant      amount  inst.  rule            due  cheaper rule  its fee  saving  it needs
    p11  2026-01-15  credit  moveis-rio  1,500.00      1  credit-large  35.85  debit           15.00   20.85  debit
    p05  2026-01-07  credit  moveis-rio    999.90      1  credit        27.90  debit           12.50   15.40  debit
    and 2 more

  At another merchant: 3 payments, 10.20 to save
    id   date        card    merchant      amount  inst.  rule            due  cheaper rule   its fee  saving  it needs
    p05  2026-01-07  credit  moveis-rio    999.90      1  credit        27.90  bakery-credit    21.90    6.00  padaria-sol
    p11  2026-01-15  credit  moveis-rio  1,500.00      1  credit-large  35.85  bakery-credit    32.85    3.00  padaria-sol
    and 1 more

  With the rules in another order: 1 payment, 0.05 to save
    id   date        card   merchant     amount  inst.  rule    due  cheaper rule  its fee  saving
    p08  2026-01-12  debit  padaria-sol   18.50      1  debit  0.23  bakery-debit     0.18    0.05

UNMATCHED PAYMENTS
  id   date        card     merchant   amount  inst.  charged
  p10  2026-01-14  prepaid  loja-azul   35.00      1     0.70
