
797243947 8254 22 2 6868
