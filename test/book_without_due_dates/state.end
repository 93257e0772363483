
2066049773 11780 9 4 8927
