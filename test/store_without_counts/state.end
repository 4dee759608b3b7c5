
2713224483 6767 13 2 3780
