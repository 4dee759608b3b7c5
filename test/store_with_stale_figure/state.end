
2981845171 7266 16 2 3818
