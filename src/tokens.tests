fn texts(source: Str) -> Text {
  split(source).map(token => if token.kind is :end { ";" } else { "{token.text}" }).join(" ")
}

test texts {
  ""                                    => ""
  "-- only a comment"                   => ""
  `f x'=\y->x'<=-1`                     => `f x' = \ y -> x' <= - 1 ;`
  "a=[b,-1]:[]"                         => "a = [ b , - 1 ] : [ ] ;"
  "a = 1\r\n\t+ 2 -- more\r\n\r\nb = a" => "a = 1 + 2 ; b = a ;"
}

test "keywords and combinators aren't names" {
  expect split("in ink K Ki head 12").map(token => token.kind)
    == [:fixed, :name, :fixed, :name, :name, :number, :end]
}

test "a stray character is refused where it stands" {
  expect split("a = 1\nb = λ") fails scan.ParseError { line: 2, column: 5, .. }
}
