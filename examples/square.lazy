-- Both uses of x point to one cell, so 3 + 4 is added once. Run it with --trace to watch.
square x = x * x
main = square (3 + 4)
