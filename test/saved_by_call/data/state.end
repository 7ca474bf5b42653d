
1690519671 8895 16 2 4750
