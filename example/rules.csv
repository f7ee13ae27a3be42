rule,from,to,card,merchant,min_amount,max_amount,min_installments,max_installments,percent,min_fee,max_fee
launch-promo,2025-11-01,2025-12-31,credit,,,,1,1,1.99,,
bakery-credit,2026-01-01,,credit,padaria-sol,,,1,1,2.19,0.10,
debit,2026-01-01,,debit,,,,1,1,1.25,0.10,15.00
bakery-debit,2026-01-01,,debit,padaria-sol,,,1,1,0.99,,
credit-large,2026-01-01,,credit,,1000.00,,1,1,2.39,,
credit,2026-01-01,,credit,,,,1,1,2.79,0.10,
credit-2-6,2026-01-01,,credit,,,,2,6,3.19,0.50,
credit-7-12,2026-01-01,,credit,,,,7,12,3.79,0.50,
