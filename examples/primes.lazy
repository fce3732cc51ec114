-- The 100th prime, from an endless list. A list is a function that hands over its head and tail.
cons x xs = \use -> use x xs
head list = list (\x xs -> x)
tail list = list (\x xs -> xs)

from n = cons n (from (n + 1))
nth n list = if n == 1 then head list else nth (n - 1) (tail list)
filter keep list = list (\x xs ->
  if keep x then cons x (filter keep xs) else filter keep xs)

sieve list = list (\p xs -> cons p (sieve (filter (\n -> n % p != 0) xs)))
main = nth 100 (sieve (from 2))
