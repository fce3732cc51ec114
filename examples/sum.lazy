-- Every addition waits for the next, so the graph grows until n reaches 0. Try --cells 1000.
sum n = if n == 0 then 0 else n + sum (n - 1)
main = sum 1000
