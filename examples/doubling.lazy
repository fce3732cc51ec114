-- Without sharing, this would take 2 to the power of 60 additions. With it, it takes 60.
double x = x + x
power n = if n == 0 then 1 else double (power (n - 1))
main = power 60
