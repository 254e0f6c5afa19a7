
1760187544 5904 15 2 5123
