
2393517795 19862 16 4 8927
