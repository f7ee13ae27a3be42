// Each refund's sale and share, as the CSV commands show them.
import server/scenarios { CommandResult }
import ./helpers { refund_rules, refunds_file, run_on }

test "lines gives each refund its share of its sale's fee" with scenarios {
  rows = """
    b3,2026-02-20,credit,loja,-16.66,1,-0.33,s1
    s1,2026-01-30,credit,loja,50.00,1,1.00,
    b1,2026-02-02,credit,loja,-16.67,1,-0.33,s1
    b2,2026-02-02,credit,loja,-16.67,1,-0.34,s1
    s2,2026-02-03,debit,loja,3000.00,1,15.00,
    s2,2026-02-03,debit,loja,-1000.00,1,-5.00,
    s3,2026-02-04,debit,loja,4.00,1,0.10,
    b4,2026-02-05,debit,loja,-1.00,1,-0.03,s3
    b5,2026-02-06,debit,loja,-0.01,1,-0.00,s3
    s4,2026-02-07,credit,loja,9999999999.99,1,300000000.00,
    b6,2026-02-08,credit,loja,-3333333333.33,1,-100000000.00,s4
    """
  stdout = """
    id,status,rule,amount,charged,due,difference,cause,rule_used
    "b3","correct","promo","-16.66","-0.33","-0.33","0.00","",""
    s1,correct,promo,50.00,1.00,1.00,0.00,,
    "b1","correct","promo","-16.67","-0.33","-0.33","0.00","",""
    "b2","correct","promo","-16.67","-0.34","-0.34","0.00","",""
    s2,correct,debit,3000.00,15.00,15.00,0.00,,
    "s2","correct","debit","-1000.00","-5.00","-5.00","0.00","",""
    s3,correct,debit,4.00,0.10,0.10,0.00,,
    "b4","correct","debit","-1.00","-0.03","-0.03","0.00","",""
    "b5","correct","debit","-0.01","0.00","0.00","0.00","",""
    s4,correct,credit,9999999999.99,300000000.00,300000000.00,0.00,,
    "b6","correct","credit","-3333333333.33","-100000000.00","-100000000.00","0.00","",""

    """
  expect run_on("lines", refund_rules, refunds_file(rows)) == CommandResult { stdout }
}

test "lines says why a refund is unchecked" with scenarios {
  rows = """
    s1,2026-02-10,credit,loja,100.00,1,3.00,
    s2,2026-02-10,credit,loja,40.00,1,1.20,
    s2,2026-02-10,credit,loja,40.00,1,1.20,
    s3,2026-02-10,prepaid,loja,20.00,1,0.40,
    b1,2026-02-09,credit,loja,-10.00,1,-0.30,s1
    b2,2026-02-11,credit,loja,-70.00,1,-2.10,s1
    b3,2026-02-12,credit,loja,-30.01,1,-0.90,s1
    b4,2026-02-13,credit,loja,-30.00,1,-0.90,s1
    b5,2026-02-09,credit,loja,-40.00,1,-1.20,s2
    b6,2026-02-09,prepaid,loja,-20.00,1,-0.40,s3
    b7,2026-02-14,credit,loja,-5.00,1,-0.15,b2
    b8,2026-02-14,credit,loja,-5.00,1,-0.15,S1
    """
  stdout = """
    id,status,rule,amount,charged,due,difference,cause,rule_used
    s1,correct,credit,100.00,3.00,3.00,0.00,,
    s2,correct,credit,40.00,1.20,1.20,0.00,,
    s2,correct,credit,40.00,1.20,1.20,0.00,,
    s3,unmatched,,20.00,0.40,,,,
    "b1","unchecked","","-10.00","-0.30","","","before_sale",""
    "b2","correct","credit","-70.00","-2.10","-2.10","0.00","",""
    "b3","unchecked","","-30.01","-0.90","","","exceeds_sale",""
    "b4","correct","credit","-30.00","-0.90","-0.90","0.00","",""
    "b5","unchecked","","-40.00","-1.20","","","several_sales",""
    "b6","unchecked","","-20.00","-0.40","","","sale_unmatched",""
    "b7","unchecked","","-5.00","-0.15","","","no_sale",""
    "b8","unchecked","","-5.00","-0.15","","","no_sale",""

    """
  expect run_on("lines", refund_rules, refunds_file(rows)) == CommandResult { stdout }
}

test "a refund's installments are a sale's with the signs reversed" with scenarios {
  rows = """
    s1,2026-02-03,credit,loja,100.00,3,3.00,
    b1,2026-02-10,credit,loja,-50.02,4,0.00,s1
    b2,2026-02-10,credit,loja,-0.01,2,0.00,s9
    """
  stdout = """
    id,installment,of,amount,fee,net
    s1,1,3,33.34,1.00,32.34
    s1,2,3,33.33,1.00,32.33
    s1,3,3,33.33,1.00,32.33
    "b1","1","4","-12.51","-0.38","-12.13"
    "b1","2","4","-12.51","-0.38","-12.13"
    "b1","3","4","-12.50","-0.37","-12.13"
    "b1","4","4","-12.50","-0.37","-12.13"
    "b2","1","2","-0.01","",""
    b2,2,2,0.00,,

    """
  expect run_on("installments", refund_rules, refunds_file(rows)) == CommandResult { stdout }
}

test "a refund's net is positive where a minimum fee was more than the sale" with scenarios {
  rows = """
    s1,2026-02-03,debit,loja,0.03,1,0.10,
    s1,2026-02-03,debit,loja,-0.03,4,-0.10,
    """
  stdout = """
    id,installment,of,amount,fee,net
    "s1","1","1","0.03","0.10","-0.07"
    "s1","1","4","-0.01","-0.03","0.02"
    "s1","2","4","-0.01","-0.03","0.02"
    "s1","3","4","-0.01","-0.02","0.01"
    "s1","4","4","0.00","-0.02","0.02"

    """
  expect run_on("installments", refund_rules, refunds_file(rows)) == CommandResult { stdout }
}

test "cheaper leaves refunds out" with scenarios {
  rows = """
    s1,2026-02-03,credit,loja,100.00,1,3.00,
    b1,2026-02-10,credit,loja,-100.00,1,-3.00,s1
    """
  stdout = """
    id,obstacle,rule,due,cheaper_rule,cheaper_fee,saving
    s1,date,credit,3.00,promo,2.00,1.00
    s1,card,credit,3.00,debit,1.00,2.00

    """
  expect run_on("cheaper", refund_rules, refunds_file(rows)) == CommandResult { stdout }
}
