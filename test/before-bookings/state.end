
1453605782 2694 10 2 1906
