-- The Fibonacci numbers, as an endless list that's made from itself. Each item is added just once,
-- and only if it's shown. Try --items 7.
add a b = head a + head b : add (tail a) (tail b)
main = 0 : 1 : add main (tail main)
