import ./machine { Machine, Outcome }
import ./notation

fn code_of(source: Str) -> Text {
  graph = compile(source)
  notation.expression(graph.root, graph.cells)
}

test code_of {
  "main = 1 - 2 - 3 * -4 < 5"               => "< (- (- 1 2) (* 3 -4)) 5"
  "main = true || false && 1 == 2"          => "if true true (if false (== 1 2) false)"
  "main = -K 1 2"                           => "- 0 (K 1 2)"
  "main = S (+) (-) (- 1)"                  => "S + - -1"
  "square x = x * x\nmain = square (3 + 4)" => "W * (+ 3 4)"
  "main = let x = 3 + 4 in x * x"           => "W * (+ 3 4)"
  "main = let x = x + 1 in x"               => "I (Y (C + 1))"
  "main x = 1 + main x"                     => "#0 where #0 = B (+ 1) #0"
  `main = \x -> \x -> x`                    => "K I"
  `main = \x y -> x`                        => "K"
  "main = 1\nunused = 2 + 3"                => "1"
  "main = 1 + 2 : 3 : [] < 4 : 5"           => "< (: (+ 1 2) (: 3 [])) (: 4 5)"
  "main = K [1, [ ], [2]] (:)"              => "K (: 1 (: [] (: (: 2 []) []))) :"
  "main x = head x"                         => "head"
  "main = (head) (tail null)\nhead = 9"     => "9 (tail null)"
  "main null = (null)"                      => "I"
  "main = (let tail = 1 in tail) : tail"    => ": (I 1) tail"
}

fn error_of(source: Str) -> Text {
  _ = compile(source) catch e { return "{e.line}:{e.column}: {e.message}" }
  "it compiled"
}

test error_of {
  ""                            => "1:1: main isn't defined"
  "main = f 1\ng = f"           => "1:8: f isn't defined"
  "main = (let x = 1 in x) + x" => "1:27: x isn't defined"
  "main = 1\nmain = 2"          => "2:1: main is defined twice"
  "main = 1 +\n2"               => "1:11: expected an expression, but the definition ends here"
  "main = (1"                   => "1:10: expected `)`, but the definition ends here"
  "main = ("                    => "1:9: expected an expression, but the definition ends here"
  "main = 1)"                   => "1:9: expected an operator or the end of the definition, but found `)`"
  "main = if true then 1"       => "1:22: expected `else`, but the definition ends here"
  `main = \ -> 1`               => "1:10: expected a name, but found `->`"
  "K = 1"                       => "1:1: expected a name, but found `K`"
  "main = 12x"                  => "1:8: 12x isn't a number"
  "main = 2305843009213693952"  => "1:8: this number doesn't fit in 62 bits"
  "main = [1,]"                 => "1:11: expected an expression, but found `]`"
  "main = [1"                   => "1:10: expected `,` or `]`, but the definition ends here"
  "main = : 1 []"               => "1:8: expected an expression, but found `:`"
}

fn outcome_of(source: Str) -> Outcome {
  var machine = Machine(compile(source), 100_000)
  machine.run(100_000, 50, (_, _) => {})
}

test "globals may call each other, and a local function may call itself" {
  source = """
    main = if even 10 then (let down n = if n == 0 then 7 else down (n - 1) in down 5) else 0
    even n = n == 0 || odd (n - 1)
    odd n = n != 0 && even (n - 1)
    """
  expect outcome_of(source) == :answer([:number(7)])
}

test "a lambda is an answer, even if its body would never finish" {
  expect outcome_of("stuck = stuck\nmain x = stuck x") == :answer([:function])
}

test "nesting has a limit, and length has none" {
  opening = each("(", "1 || 1 && 1 < 1 + 1 * (", `(\x -> `)
  expect error_of("main = {opening.repeat(1000)}1{")".repeat(1000)}")
    .ends_with("more than 1000 deep")
  expect outcome_of("main = {"(".repeat(999)}1{")".repeat(999)}") == :answer([:number(1)])
  expect outcome_of("f x = x{" + x".repeat(9999)}\nmain = f 2") == :answer([:number(20_000)])
}

test "a list's brackets are nesting, and its length isn't" {
  expect error_of("main = {"[1 : ".repeat(1000)}1{"]".repeat(1000)}")
    .ends_with("more than 1000 deep")
  expect error_of("main = {"[1 : ".repeat(999)}1{"]".repeat(999)}") == "it compiled"
  expect compile("main x = [{"x, ".repeat(9999)}x]")
    == compile("main x = {"x : ".repeat(10_000)}[]")
}
