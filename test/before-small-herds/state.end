
1310939559 2628 8 2 1998
