
3245491883 12131 24 2 4491
