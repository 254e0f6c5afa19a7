
2239583553 6850 20 2 5122
