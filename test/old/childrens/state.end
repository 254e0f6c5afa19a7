
1361213162 6972 18 2 5564
