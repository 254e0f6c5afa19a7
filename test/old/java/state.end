
37864434 7031 22 2 5123
