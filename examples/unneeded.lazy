-- The second argument would loop forever, but nothing ever asks for it.
forever n = forever (n + 1)
first a b = a
main = first 42 (forever 0)
