
3306855319 6714 19 2 5562
