// Splits a program's text into tokens.
import scan

// Keywords, combinators and punctuation are all `fixed`. Every definition finishes with an `end`.
pub type Kind = name | number | fixed | end

pub data Token { kind: Kind, text: Str, offset: Size }

const name_bytes = ascii_set_where(c => c is 'a'..='z' | 'A'..='Z' | '0'..='9' | '_' | '\'')
const keywords: [Str] = ["if", "then", "else", "let", "in", "true", "false"]
pub const combinators: [Str] = ["S", "K", "I", "B", "C", "W", "Y"]

// A longer one comes before any that it starts with.
const punctuation: [Str] = [
  "->", "==", "!=", "<=", ">=", "&&", "||", "<", ">", "=", "+", "-", "*", "/", "%", "(", ")", "\\",
  ":", "[", "]", ",",
]

pub fn split(source: Str) -> List<Token> fails scan.ParseError {
  var scanner = scan.new(source, scan.Comments { line: "--" })
  var tokens = List<Token>(), last_end: Size = 0
  while scanner.skip_to_token() is not none {
    offset = scanner.offset()
    if not tokens.is_empty() and source[offset - 1] == '\n' { tokens.push(end_at(last_end)) }
    kind = read_token(edit scanner)
    last_end = scanner.offset()
    tokens.push(Token { kind, text: source[offset..last_end], offset })
  }

  if not tokens.is_empty() { tokens.push(end_at(last_end)) }
  tokens
}

fn end_at(offset: Size) -> Token { Token { kind: :end, text: "", offset } }

fn read_token(edit scanner: scan.Scanner) -> Kind {
  for mark in punctuation {
    if scanner.eat(mark) { return :fixed }
  }

  word = scanner.eat_while(name_bytes)
  if word.is_empty() {
    fail scanner.error("this character isn't part of the language")
  }

  if word[0].is_digit() { return :number }
  if keywords.has(word) or combinators.has(word) { :fixed } else { :name }
}
