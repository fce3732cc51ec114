-- Two calls that only look alike aren't shared, so this makes millions of rewrites. The collector
-- lets it run in a pool of a few hundred cells.
fib n = if n < 2 then n else fib (n - 1) + fib (n - 2)
main = fib 30
