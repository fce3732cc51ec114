// Random programs, as trees and as text.
import random

pub type Expr =
  | number(Int)
  | truth(Bool)
  | variable(Text)
  | lambda(Text, Expr)
  | apply(Expr, Expr)
  | let(Text, Expr, Expr)
  | choose(Expr, Expr, Expr)
  | binary(Text, Expr, Expr)
  | list(List<Expr>)
  | forever

pub data Definition { name: Text, body: Expr }
pub data Program { definitions: List<Definition> }

pub fn Program.source(self) -> Text {
  lines = @definitions.map(definition => function_text(definition.name, definition.body, "="))
  "count n = count (n + 1)\n{lines.join("\n")}"
}

// Writes the parameters of any lambdas that the body starts with before the mark, as in `f x y =`.
fn function_text(head: Str, body: Expr, mark: Str) -> Text {
  if body is :lambda(parameter, inner) { return function_text("{head} {parameter}", inner, mark) }
  "{head} {mark} {text_of(body, 0)}"
}

// Writes brackets only around what binds less tightly than its place needs.
fn text_of(expr: Expr, needed: Int) -> Text {
  level = tightness(expr)
  text = match expr {
    :number(number) => "{number}"
    :truth(truth) => "{truth}"
    :variable(name) => "{name}"
    :lambda(parameter, body) => function_text("\\{parameter}", body, "->")
    :apply(f, x) => "{text_of(f, level)} {text_of(x, level + 1)}"
    :let(name, value, body) => "let {function_text(name, value, "=")} in {text_of(body, 0)}"
    :choose(c, a, b) => "if {text_of(c, 0)} then {text_of(a, 0)} else {text_of(b, 0)}"
    :list(items) => "[{items.map(item => text_of(item, 0)).join(", ")}]"
    :binary(":", a, b) => "{text_of(a, level + 1)} : {text_of(b, level)}"
    :binary(symbol, a, b) => "{text_of(a, level)} {symbol} {text_of(b, level + 1)}"
    :forever => "count 0"
  }

  if level < needed { "({text})" } else { text }
}

fn tightness(expr: Expr) -> Int {
  match expr {
    :lambda(_, _) | :let(_, _, _) | :choose(_, _, _) => 0
    :binary("||", _, _) => 1
    :binary("&&", _, _) => 2
    :binary(":", _, _) => 4
    :binary("+" | "-", _, _) => 5
    :binary("*" | "/" | "%", _, _) => 6
    :binary(_, _, _) => 3
    :number(number) if number < 0 => 7
    :apply(_, _) | :forever => 8
    :number(_) | :truth(_) | :variable(_) | :list(_) => 9
  }
}

// Globals and locals have the same few names, so one often hides another, or a built-in.
const names: [Str] = ["a", "b", "c", "head", "e", "f"]

// What an expression gives, once it has `arity` numbers as arguments.
data Shape { arity: Int = 0, kind: Kind = :number }

// A list holds numbers, and a nested one holds lists.
type Kind = number | truth | list | nested_list

// A name that has no shape is never used, but still hides any earlier one.
data Binding { name: Text, shape: Shape? }

type Generator { rng: random.Rng }

// Makes `main` and up to four other definitions, in any order.
pub fn random_program(seed: u32, size: Int) -> Program {
  var generator = Generator { rng: random.new(seed) }
  var shapes = List<Shape>()
  for _ in 0..generator.rng.below(5) { shapes.push(generator.shape()) }
  globals = List.filled_by(shapes.size, at => Binding { name: names[at], shape: shapes[at] })

  var definitions = List<Definition>()
  for at, shape in shapes {
    // Most definitions are kept from leading back to themselves, or few programs would end.
    visible = if generator.one_in(4) { globals.size } else { at }
    body = generator.expression(shape, globals[..visible], size - 3)
    definitions.push(Definition { name: names[at], body })
  }

  answer = Shape { kind: generator.kind() }
  definitions.push(Definition { name: "main", body: generator.expression(answer, globals, size) })
  generator.rng.shuffle(edit definitions)
  Program { definitions }
}

// Makes an expression of this shape, though now and then it makes a mistake on purpose.
fn Generator.expression(edit self, shape: Shape, scope: [Binding], size: Int) -> Expr {
  if @one_in(80) { return @mistake() }
  if size <= 0 { return @leaf(shape, scope) }

  rest = size - 1 - @rng.below(2)
  match @rng.below(8) {
    0..=1 => {
      function = @expression(Shape { ..shape, arity: shape.arity + 1 }, scope, rest)
      :apply(function, @expression(Shape {}, scope, rest))
    }
    2..=3 => @let_in(shape, scope, rest)
    4 => {
      condition = @expression(Shape { kind: :truth }, scope, rest)
      :choose(condition, @expression(shape, scope, rest), @expression(shape, scope, rest))
    }
    _ if shape.arity > 0 => @lambda(shape, scope, size)
    _ if @one_in(8) => @selection(shape.kind, scope, rest)
    _ if shape.kind is :list | :nested_list =>
      :binary(":", @expression(item_of(shape), scope, rest), @expression(shape, scope, rest))
    _ if shape.kind is :number =>
      @binary(["+", "+", "+", "-", "*", "*", "/", "%"], shape, scope, rest)
    _ if @one_in(2) => @binary(["&&", "||"], shape, scope, rest)
    else => @binary(["==", "!=", "<", "<=", ">", ">="], Shape {}, scope, rest)
  }
}

fn item_of(list: Shape) -> Shape {
  Shape { kind: if list.kind is :list { :number } else { :list } }
}

// Takes something of this kind from a list.
fn Generator.selection(edit self, kind: Kind, scope: [Binding], size: Int) -> Expr {
  (name, from) = match kind {
    :number => ("head", Kind.list)
    :truth => ("null", Kind.list)
    :list if @one_in(2) => ("head", Kind.nested_list)
    :list | :nested_list => ("tail", kind)
  }

  :apply(:variable(name), @expression(Shape { kind: from }, scope, size))
}

fn Generator.mistake(edit self) -> Expr {
  match @rng.below(8) {
    0..=1 => :number(1)
    2 => :truth(true)
    3 => :list([:number(1)])
    else => :forever
  }
}

fn Generator.leaf(edit self, shape: Shape, scope: [Binding]) -> Expr {
  fitting = names.filter(name => {
    scope.last_where(binding => binding.name == name) is some(seen) and seen.shape == shape
  })

  if not @one_in(5) and @rng.choice(fitting) is some(name) { return :variable(name) }
  if shape.arity > 0 { return @lambda(shape, scope, 0) }
  match shape.kind {
    :number => :number(@rng.below(9) - 2)
    :truth => :truth(@one_in(2))
    :list | :nested_list => {
      length = @rng.below(4)
      :list(List.filled_by(length, _ => @expression(item_of(shape), scope, 0)))
    }
  }
}

fn Generator.lambda(edit self, shape: Shape, scope: [Binding], size: Int) -> Expr {
  name = @one_of(names)
  inner = scope + [Binding { name, shape: Shape {} }]
  :lambda(name, @expression(Shape { ..shape, arity: shape.arity - 1 }, inner, size))
}

fn Generator.let_in(edit self, shape: Shape, scope: [Binding], size: Int) -> Expr {
  name = @one_of(names)
  bound = @shape()
  itself = Binding { name, shape: if @one_in(4) { bound } else { none } }
  value = @expression(bound, scope + [itself], size)
  :let(name, value, @expression(shape, scope + [Binding { name, shape: bound }], size))
}

fn Generator.binary(
  edit self,
  symbols: [Str],
  operand: Shape,
  scope: [Binding],
  size: Int,
) -> Expr {
  :binary(@one_of(symbols), @expression(operand, scope, size), @expression(operand, scope, size))
}

fn Generator.kind(edit self) -> Kind {
  if @one_in(2) { :number } else { Kind.all[@rng.below(4)] }
}

fn Generator.shape(edit self) -> Shape { Shape { arity: @rng.below(3), kind: @kind() } }
fn Generator.one_in(edit self, count: Int) -> Bool { @rng.below(count) == 0 }
fn Generator.one_of(edit self, choices: [Str]) -> Text { choices[@rng.below(choices.size)] }
