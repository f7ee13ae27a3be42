id,date,card,merchant,amount,installments,fee
p01,2026-01-02,credit,loja-azul,200.00,1,3.98
p02,2026-01-05,debit,loja-azul,80.00,1,1.00
p03,2026-01-05,debit,moveis-rio,2400.00,1,30.00
p04,2026-01-06,credit,padaria-sol,45.00,1,1.26
p05,2026-01-07,credit,moveis-rio,999.90,1,27.90
p06,2026-01-08,credit,moveis-rio,1400.00,7,53.06
p07,2026-01-09,credit,loja-azul,10.00,3,1.50
p08,2026-01-12,debit,padaria-sol,18.50,1,0.24
p09,2026-01-13,credit,moveis-rio,600.00,6,22.74
p10,2026-01-14,prepaid,loja-azul,35.00,1,0.70
p11,2026-01-15,credit,moveis-rio,1500.00,1,41.00
