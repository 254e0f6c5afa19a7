
2358153655 7912 23 2 6671
