// Compiles a small lazy functional language to a graph. README.md describes the language.
import scan { ParseError }
import ./graph { Graph }
import ./operator { Operator }
import ./terms { Binder, Term, Terms, operator_term }
import ./tokens { Token }
import ./word { Number, Word }

const max_nesting = 1000

// A name that's used or defined at the top level.
type Global { index: Int, first_seen: Size, definition: Term? = none }

type Parser {
  source: Str,
  tokens: List<Token>,
  built_ins: List<Operator>,
  at: Int = 0,
  terms: Terms = Terms(),
  locals: List<Str> = [],
  globals: Map<Text, Global> = Map(),
}

pub fn compile(source: Str) -> Graph fails ParseError {
  program = tokens.split(source)
  var parser = Parser { source, built_ins: built_ins_for(program), tokens: program }
  while parser.at < parser.tokens.size {
    parser.definition() catch TooDeep(_) {
      fail parser.error("this is nested more than {max_nesting} deep")
    }
  }

  var definitions = List<Term>()
  for name, global in parser.globals {
    definitions.push(
      global.definition else fail parser.error_at(global.first_seen, "{name} isn't defined")
    )
  }

  main = parser.globals.get("main") else fail parser.error_at(0, "main isn't defined")
  parser.terms.link(definitions, main.index)
}

// Those of `head`, `tail` and `null` that the program doesn't define for itself. A definition may
// come after its uses, so this has to look ahead.
fn built_ins_for(program: [Token]) -> List<Operator> {
  names = program
    .split_where(token => token.kind is :end)
    .filter_map(definition => definition.first()?.text)
  Operator.all.filter(operator => operator.takes_list() and not names.has(operator.symbol))
}

fn Parser.definition(edit self) {
  name = @name()
  if @global(name).definition is not none {
    fail @error_at(name.offset, "{name.text} is defined twice")
  }

  term = @function("=")
  if @peek().kind is not :end { fail @expected("an operator or the end of the definition") }
  @at += 1
  @globals.put(name.text, Global { ..@global(name), definition: term })
}

// Reads any parameters, the mark that ends them, and a body.
fn Parser.function(edit self, mark: Str) -> Term {
  var parameters = List<Binder>()
  while @peek().kind is :name { parameters.push(@bind()) }
  @require_token(mark)
  var term = @expression()
  for parameter in reverse parameters { term = @terms.lambda(parameter, term) }
  @locals.truncate(@locals.size - parameters.size)
  term
}

table precedence(symbol: Str) -> Int? {
  "||"                                       => 1
  "&&"                                       => 2
  "==" or "!=" or "<" or "<=" or ">" or ">=" => 3
  ":"                                        => 4
  "+" or "-"                                 => 5
  "*" or "/" or "%"                          => 6
  else                                       => none
}

// Reads operands joined by operators whose precedence is above `floor`.
fn Parser.expression(edit self, floor: Int = 0) -> Term {
  var left = @operand()
  while precedence(@peek().text) is some(level) and level > floor {
    if @peek().text == ":" {
      left = @pairs(left, level)
      continue
    }

    symbol = @next().text
    right = @expression(level)
    left = match symbol {
      "&&" => @terms.call(:choose, [left, right, truth_term(false)])
      "||" => @terms.call(:choose, [left, truth_term(true), right])
      else =>
        @terms.call(Operator.from_symbol(symbol) else panic("it has a precedence"), [left, right])
    }
  }

  left
}

// Reads the rest of `a : b : c`. That groups to the right, but may be too long to read by
// recursion.
fn Parser.pairs(edit self, first: Term, level: Int) -> Term {
  var items = List<Term>(), last = first
  while @eat(":") {
    items.push(last)
    last = @expression(level)
  }

  @terms.list(items, last)
}

fn Parser.operand(edit self) -> Term {
  max_depth max_nesting

  if @eat("\\") {
    if @peek().kind is not :name { fail @expected("a name") }
    return @function("->")
  }

  if @eat("let") { return @let_in() }
  if @eat("if") { return @conditional() }
  if @eat("-") { return @negation() }

  var term = @atom() else fail @expected("an expression")
  while @atom() is some(argument) { term = @terms.apply(term, argument) }
  term
}

fn Parser.let_in(edit self) -> Term {
  in_definition = @bind()
  definition = @function("=")
  value = @terms.recursive(in_definition, definition)
  @require_token("in")
  in_body = @terms.binder(@locals.size)
  body = @expression()
  @locals.truncate(@locals.size - 1)
  @terms.let_in(in_body, value, body)
}

fn Parser.conditional(edit self) -> Term {
  condition = @expression()
  @require_token("then")
  if_true = @expression()
  @require_token("else")
  if_false = @expression()
  @terms.call(:choose, [condition, if_true, if_false])
}

fn Parser.negation(edit self) -> Term {
  term = @operand()
  if term is :atom(word) and word.meaning() is :number(number) { return number_term(-number) }
  @terms.call(:subtract, [number_term(0), term])
}

// Returns none, and reads nothing, if the next token can't start an atom.
fn Parser.atom(edit self) -> Term? {
  if @eat("(") { return @bracketed() }
  if @eat("[") { return @list() }
  match @peek().kind {
    :name => @variable()
    :number => @number()
    :fixed => @constant()
    :end => none
  }
}

// Reads what follows an opening bracket, which may be an operator alone, as in (+).
fn Parser.bracketed(edit self) -> Term {
  if @peek().kind is :fixed
      and Operator.from_symbol(@peek().text) is some(operator)
      and @tokens[@at + 1].text == ")" {
    @at += 2
    return operator_term(operator)
  }

  term = @expression()
  @require_token(")")
  term
}

// Reads what follows an opening square bracket.
fn Parser.list(edit self) -> Term {
  empty = Term.atom(Word.of(:empty))
  if @eat("]") { return empty }

  var items: List<Term> = [@expression()]
  while @eat(",") { items.push(@expression()) }
  if not @eat("]") { fail @expected("`,` or `]`") }
  @terms.list(items, empty)
}

fn Parser.variable(edit self) -> Term {
  name = @next()
  if @locals.find_last_where(local => local == name.text) is some(at) { return :variable(at + 1) }
  if @built_ins.first_where(operator => operator.symbol == name.text) is some(built_in) {
    return operator_term(built_in)
  }

  :global(@global(name).index)
}

fn Parser.number(edit self) -> Term {
  Token { text, offset, .. } = @next()
  if not text.bytes.all(byte => byte.is_digit()) { fail @error_at(offset, "{text} isn't a number") }
  if text.to_int() is some(value) and Number.of(value) is some(number) {
    return number_term(number)
  }

  fail @error_at(offset, "this number doesn't fit in 62 bits")
}

fn Parser.constant(edit self) -> Term? {
  if @eat("true") { return truth_term(true) }
  if @eat("false") { return truth_term(false) }

  // Of the operators, only the combinators stand alone.
  operator = try Operator.from_symbol(@peek().text)
  if not tokens.combinators.has(operator.symbol) { return none }
  @at += 1
  operator_term(operator)
}

fn number_term(number: Number) -> Term { :atom(Word.of(:number(number))) }
fn truth_term(truth: Bool) -> Term { :atom(Word.of(:truth(truth))) }

fn Parser.global(edit self, name: Token) -> Global {
  unseen = Global { index: @globals.size, first_seen: name.offset }
  @globals.get_or_insert(name.text, unseen)
}

// Reads a name, and brings it into scope.
fn Parser.bind(edit self) -> Binder {
  name = @name()
  @locals.push(name.text)
  @terms.binder(@locals.size)
}

fn Parser.name(edit self) -> Token {
  if @peek().kind is not :name { fail @expected("a name") }
  @next()
}

// The last token is an end, and only `definition` passes one, so there's always a next token.
fn Parser.peek(self) -> Token { @tokens[@at] }

fn Parser.next(edit self) -> Token {
  @at += 1
  @tokens[@at - 1]
}

fn Parser.eat(edit self, text: Str) -> Bool {
  if @peek().text != text { return false }
  @at += 1
  true
}

fn Parser.require_token(edit self, text: Str) {
  if not @eat(text) { fail @expected("`{text}`") }
}

fn Parser.expected(self, what: Str) -> ParseError {
  found = if @peek().kind is :end { "the definition ends here" } else { "found `{@peek().text}`" }
  @error("expected {what}, but {found}")
}

fn Parser.error(self, message: Str) -> ParseError { @error_at(@peek().offset, message) }

fn Parser.error_at(self, offset: Size, message: Str) -> ParseError {
  scan.new(@source).error_at(offset, message)
}
