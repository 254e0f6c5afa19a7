
2527168222 6340 17 2 5121
