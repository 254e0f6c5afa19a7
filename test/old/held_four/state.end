
1645557871 14295 23 2 5121
