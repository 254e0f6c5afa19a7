
3798040049 45842 320 2 5564
