// Gives the compiler random and damaged text. A plain reading of the grammar says which of it is a
// program, and the rest has to be refused with a reason and a place.
import random
import ./compiler
import ./random_programs { random_program }

const names: [Str] = ["main", "count", "n", "a", "b", "c", "d", "e", "f", "head", "tail", "null"]
const built_ins: [Str] = ["head", "tail", "null"]
const constants: [Str] = ["true", "false", "S", "K", "I", "B", "C", "W", "Y"]
const arithmetic: [Str] = ["+", "-", "*", "/", "%", "==", "!=", "<", "<=", ">", ">="]
const logic: [Str] = ["&&", "||"]

const marks: [Str] = [
  "\n", "=", "(", ")", "\\", "->", "let", "in", "if", "then", "else", "[", "]", ",", ":",
]

const oddities: [Str] = ["2305843009213693951", "2305843009213693952", "007", "1x", "&", "!", "λ"]

type Invalid {}

// Reads the words of one definition.
type Reader { words: [Str], at: Int = 0 }

// A word that's a line break ends a definition.
fn is_program(words: [Str]) -> Bool {
  definitions = words.split_where(word => word == "\n").filter(line => not line.is_empty())
  globals = definitions.map(definition => definition[0])
  if not globals.has("main") or Set.of(globals.map(name => "{name}")).size < globals.size {
    return false
  }

  for definition in definitions {
    var reader = Reader { words: definition }
    reader.function("=", globals + built_ins) catch _ { return false }
    if reader.at < definition.size { return false }
  }

  true
}

// One name or more, the mark, and a body that may use those names.
fn Reader.function(edit self, mark: Str, scope: [Str]) fails Invalid {
  start = @at
  @need(names)
  while @eat(names) {}
  inner = scope + @words[start..@at]
  @need([mark])
  @expression(inner)
}

fn Reader.expression(edit self, scope: [Str]) fails Invalid {
  while @eat(["-"]) {}
  if @eat(["\\"]) {
    @function("->", scope)
  } else if @eat(["let"]) {
    start = @at
    @function("=", scope)
    @need(["in"])
    @expression(scope + [@words[start]])
  } else if @eat(["if"]) {
    for keyword in ["then", "else"] {
      @expression(scope)
      @need([keyword])
    }

    @expression(scope)
  } else {
    if not @atom(scope) { fail Invalid {} }
    while @atom(scope) {}
    if @eat(arithmetic) or @eat(logic) or @eat([":"]) { @expression(scope) }
  }
}

fn Reader.atom(edit self, scope: [Str]) -> Bool fails Invalid {
  match @words[@at..] {
    ["(", word, ")", ..] if arithmetic.has(word) or word is "if" | ":" => @at += 3
    ["(", ..] => {
      @at += 1
      @expression(scope)
      @need([")"])
    }
    ["[", "]", ..] => @at += 2
    ["[", ..] => {
      @at += 1
      @expression(scope)
      while @eat([","]) { @expression(scope) }
      @need(["]"])
    }
    [word, ..] if word.parse_digits(10) is some(number) and number < 1 << 61 => @at += 1
    else => return @eat(constants) or @eat(scope)
  }

  true
}

fn Reader.eat(edit self, choices: [Str]) -> Bool {
  is_next = @words.get(@at) is some(word) and choices.has(word)
  @at += Int(is_next)
  is_next
}

fn Reader.need(edit self, choices: [Str]) fails Invalid {
  if not @eat(choices) { fail Invalid {} }
}

// If the compiler refuses the text, this checks that it gives a reason and a place that's in it.
fn compiles(source: Str) -> Bool {
  _ = compiler.compile(source) catch error {
    line = source.split('\n').get(error.line - 1) else panic("the text has no such line")
    expect 1 <= error.column <= line.char_count() + 1 and "{error.message}" != ""
    return false
  }

  true
}

// Returns whether the words are a program.
fn check_against_grammar(words: [Str]) -> Bool {
  source = words.join(" ").replace("\n ", "\n")
  is_valid = is_program(words)
  expect (source, compiles(source)) == (source, is_valid)
  is_valid
}

// Makes one or two changes, each of which drops, adds, replaces or moves an item, or cuts off the
// rest.
fn damaged<T: Copy>(take items: List<T>, spares: [T], seed: u32) -> List<T> {
  var rng = random.new(seed)
  for _ in 0..=rng.below(2) {
    if items.is_empty() { break }
    at = rng.below(items.size)
    spare = spares[rng.below(spares.size)]
    match rng.below(6) {
      0 => _ = items.remove(at)
      1 => items.insert(at, spare)
      2..=3 => items[at] = spare
      4 => items.swap(at, rng.below(items.size))
      else => items.truncate(at)
    }
  }

  items
}

fn check_damaged_words(seed: u32) -> Bool {
  var source = random_program(seed, 4).source()
  for mark in ["(", ")", "[", "]", ",", "\\", "\n"] { source = source.replace(mark, " {mark} ") }
  for digit in 1..=9 { source = source.replace("-{digit}", "- {digit}") }
  words = source.split(' ').filter(word => not word.is_empty())
  expect check_against_grammar(words)

  spares = names + constants + arithmetic + logic + marks + oddities
  check_against_grammar(damaged(words, spares, ~seed))
}

test "a program with damaged words compiles just when it's still valid" (seed: u32) {
  _ = check_damaged_words(seed)
}

test "that holds for 10,000 programs, of which many are valid and most aren't" {
  valid = List.filled_by(10_000, seed => u32(seed)).count(check_damaged_words)
  expect 500 < valid < 5000
}

test "every body of up to four words compiles just when it's valid" {
  choices = marks + ["main", "a", "1", "K", "-", "*", "&&"]
  for a in choices {
    for b in choices {
      for c in choices {
        // A line break at the end changes nothing, so this has the shorter bodies too.
        for d in choices { _ = check_against_grammar(["main", "=", a, b, c, d]) }
      }
    }
  }
}

test "a program with damaged characters compiles or is refused" {
  spares = "\0\t\r\n -'_9([],:\\=>|é\u{feff}\u{2028}😀".char_list()
  for seed in 0..10_000 {
    characters = random_program(u32(seed), 3).source().char_list()
    _ = compiles(damaged(characters, spares, ~u32(seed)).map(character => "{character}").join(""))
  }
}

test "any text compiles or is refused" (text: Text) {
  _ = compiles(text)
  _ = compiles("main = {text}")
}
