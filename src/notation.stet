// Writes formulas for people to read.
import ./bytecode { Register }
import ./graph { Condition, Graph, NodeId }
import ./piecewise { Piecewise }
import ./series { Series }
import ./variables { Formula }

// How tightly a phrase holds together, from the loosest.
table Binding {
  choice
  sum
  product
  atom
}

type Phrase { text: Text, binding: Binding }

// A long part gets a name, since a part that's shared could otherwise be repeated exponentially
// often.
const max_part_size = 48

pub type Notation {
  graph: read Graph,
  names: [Text],                 // By register.
  changing: read Set<Register>,  // These registers' inputs are marked with a ₀.
  phrases: Map<NodeId, Phrase> = Map(),
  pub readonly definitions: List<Text> = [],  // One for each part that has been given a name.
}

pub fn Notation.new(graph: Graph, names: [Text], changing: Set<Register>) -> Notation {
  Notation { graph, names, changing }
}

// `passes` is the symbol for the number of passes.
pub fn Notation.formula(edit self, formula: Formula, passes: Str) -> Text {
  match formula {
    :series(value) => @piecewise(value, passes)
    :overwritten(first, later) => {
      "if {passes} == 0 then {@part(first, :sum)} else {@piecewise(later, passes)}"
    }
  }
}

fn Notation.piecewise(edit self, value: Piecewise, passes: Str) -> Text {
  if value.series()?.degree() == 0 { return @node(value.start()) }
  var parts = [@series(value.base, passes)].filter(text => text != "0")
  for last, bend in value.bends {
    parts.push("(if {passes} > {@unsigned(last)} then {@series(bend, passes)} else 0)")
  }

  parts.join(" + ")
}

// Writes a word that's read as unsigned, to be compared with a number of passes.
fn Notation.unsigned(edit self, id: NodeId) -> Text {
  if @graph.constant(id) is some(word) { return "{@graph.width.unsigned(word)}" }
  if @graph.ranges[id].low >= 0 { @part(id, :sum) } else { "unsigned({@part(id, :choice)})" }
}

fn Notation.series(edit self, series: Series, passes: Str) -> Text {
  if series.degree() == 0 { return @part(series.start(), :sum) }
  var text = if @graph.constant(series.start()) == 0 { "" } else { @part(series.start(), :sum) }
  for j in 1..=series.degree() {
    binomial: Text = if j == 1 { passes } else { "C({passes}, {j})" }
    term = series.terms[j]
    (is_negative, factor) = match @graph.nodes[term] {
      :number(0) => continue
      :number(1 | -1) => (@graph.constant(term) == -1, "")
      :number(number) => (number < 0, "{i128(number).abs()} * ")
      :binary(:sub, zero, negated) if @graph.constant(zero) == 0 =>
        (true, "{@part(negated, :product)} * ")
      else => (false, "{@part(term, :product)} * ")
    }

    if text.is_empty() {
      if is_negative { text.add("-") }
    } else {
      text.add(if is_negative { " - " } else { " + " })
    }

    text.add("{factor}{binomial}")
  }

  text
}

pub fn Notation.node(edit self, id: NodeId) -> Text {
  var pending: List<NodeId> = [id]
  while pending.last() is some(next) {
    if @graph.nodes[next].operands().first_where(operand => not @phrases.has(operand))
        is some(operand) {
      pending.push(operand)
    } else {
      if not @phrases.has(next) { @phrases[next] = @compose(next) }
      _ = pending.pop()
    }
  }

  @phrases[id].text
}

pub fn Notation.condition(edit self, condition: Condition) -> Text {
  "{@part(condition.left, :sum)} {condition.comparison.symbol} {@part(condition.right, :sum)}"
}

// Writes a node as part of a larger phrase, which needs it to bind at least this tightly.
fn Notation.part(edit self, id: NodeId, binding: Binding) -> Text {
  text = @node(id)
  if text.size > max_part_size {
    name = "T{@definitions.size + 1}"
    @definitions.push("{name} = {text}")
    @phrases[id] = Phrase { text: name, binding: :atom }
    return name
  }

  if Int(@phrases[id].binding) < Int(binding) { "({text})" } else { text }
}

fn Notation.compose(edit self, id: NodeId) -> Phrase {
  (text, binding): (Text, Binding) = match @graph.nodes[id] {
    :number(number) => ("{number}", :atom)
    :input(register) if @changing.has(register) => ("{@names[register]}₀", :atom)
    :input(register) => (@names[register], :atom)
    :binary(:add, left, right) => match @graph.constant(right) {
      some(number) if number < 0 => ("{@part(left, :sum)} - {i128(number).abs()}", :sum)
      else => ("{@part(left, :sum)} + {@part(right, :sum)}", :sum)
    }
    :binary(:sub, left, right) if @graph.constant(left) == 0 => ("-{@part(right, :product)}", :sum)
    :binary(:sub, left, right) => ("{@part(left, :sum)} - {@part(right, :product)}", :sum)
    :binary(:mul, left, right)
        if (@pairs_of(left, right) else @pairs_of(right, left)) is some(n) => {
      ("C({@part(n, :choice)}, 2)", :atom)
    }
    :binary(:mul, left, right) => ("{@part(left, :product)} * {@part(right, :product)}", :product)
    :binary(op, left, right) =>
      ("{op.mnemonic}({@part(left, :choice)}, {@part(right, :choice)})", :atom)
    :select(comparison, left, right, yes, no) => {
      condition = @condition(Condition { comparison, left, right })
      ("if {condition} then {@part(yes, :sum)} else {@part(no, :sum)}", :choice)
    }
    :current(_) | :unknown(_) => panic("a formula is made only of numbers and inputs")
  }

  Phrase { text, binding }
}

// An inner loop's replacement computes C(n, 2) as shr(n, 1) * or(n - 1, 1). Given those, returns n.
fn Notation.pairs_of(self, half: NodeId, odd: NodeId) -> NodeId? {
  :binary(:shr, n, distance) = @graph.nodes[half] else return none
  :binary(:bit_or, less, bit) = @graph.nodes[odd] else return none
  if @graph.constant(distance) != 1 or @graph.constant(bit) != 1 { return none }
  if @is_sum(less, n, -1) or @is_sum(n, less, 1) { n } else { none }
}

fn Notation.is_sum(self, sum: NodeId, base: NodeId, number: Int) -> Bool {
  @graph.nodes[sum] is :binary(:add, left, right)
    and left == base
    and @graph.constant(right) == number
}
