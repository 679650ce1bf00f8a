// Works out a printed formula, as a student would with the report's legend. It sees only the text,
// and shares nothing with the code that wrote it.
import ./plain
import ./word { Comparison, Op }

// The value of each name. Registers are signed words, and K and N are counts, which aren't.
pub type Names = Map<Text, i128>

type Reader { tokens: List<Text>, next: Size = 0, bits: Int, names: read Names }

pub fn value(formula: Str, bits: Int, names: Names) -> Int {
  var spaced = Text(formula)
  for mark in ["(", ")", ",", "-"] { spaced = spaced.replace(mark, " {mark} ") }
  var reader = Reader { tokens: spaced.words().map(token => Text(token)), bits, names }
  number = reader.choice()
  if reader.next < reader.tokens.size { panic("there's more after the end of `{formula}`") }
  plain.wrap(bits, number)
}

// Adds the names from lines such as `T1 = a * b`, each of which may use those above it.
pub fn define(edit names: Names, definitions: [Text], bits: Int) {
  for definition in definitions {
    (name, some(formula)) = definition.cut_text(" = ") else panic("`{definition}` defines nothing")
    if names.has(name) { panic("{name} is defined twice") }
    names[name] = value(formula, bits, names)
  }
}

fn Reader.token(edit self) -> Text {
  @next += 1
  @tokens[@next - 1]
}

fn Reader.accept(edit self, token: Str) -> Bool {
  if @tokens.get(@next) != token { return false }
  @next += 1
  true
}

fn Reader.pass(edit self, token: Str) {
  if not @accept(token) { panic("expected `{token}` in `{@tokens.join(" ")}`") }
}

// A division by zero stops the loop, so such a term only counts for 0 passes, and any value will
// do.
fn Reader.compute(self, op: Op, left: i128, right: i128) -> i128 {
  plain.compute(op, @bits, plain.wrap(@bits, left), plain.wrap(@bits, right)) else 0
}

fn Reader.choice(edit self) -> i128 {
  if not @accept("if") { return @sum() }
  (left, symbol, right) = (@sum(), @token(), @sum())
  comparison = Comparison.all.first_where(each => each.symbol == symbol)
    else panic("`{symbol}` isn't a comparison")
  @pass("then")
  yes = @sum()
  @pass("else")
  no = @choice()
  if plain.compare(comparison, left, right) { yes } else { no }
}

fn Reader.sum(edit self) -> i128 {
  var total = @product()
  loop {
    op: Op = if @accept("+") { :add } else if @accept("-") { :sub } else { return total }
    term = @product()
    total = @compute(op, total, term)
  }
}

fn Reader.product(edit self) -> i128 {
  var total = @factor()
  while @accept("*") {
    factor = @factor()
    total = @compute(:mul, total, factor)
  }

  total
}

fn Reader.factor(edit self) -> i128 {
  token = @token()
  if token.to_u64() is some(number) { return number }
  if token == "-" {
    negated = @factor()
    return @compute(:sub, 0, negated)
  }

  if token == "(" {
    inside = @choice()
    @pass(")")
    return inside
  }

  if not @accept("(") {
    return @names.get(token) else panic("nothing says what {token} is")
  }

  left = @choice()
  if token == "unsigned" {
    @pass(")")
    return left.floor_mod(i128(1) << @bits)
  }

  @pass(",")
  right = @choice()
  @pass(")")
  if token == "C" {
    count = if left < 0 { left + (i128(1) << @bits) } else { left }
    return plain.wrap(@bits, plain.binomials(u64(count), Size(right))[Size(right)])
  }

  op = Op.all.first_where(op => op.mnemonic == token) else panic("there's no function {token}")
  @compute(op, left, right)
}

test "formulas are read in the usual way" {
  var names = Names.of_pairs([("a", 3), ("a₀", -2), ("K", 300)])
  define(edit names, ["T1 = a * a", "T2 = T1 + 1"], 8)
  (formula, expected) = each(
    ("10 - a - a₀ * 2", 11),
    ("-a + 1", -2),
    ("-(a + 1) * -2", 8),
    ("(if a₀ < a then 1 else 2) + T2", 11),
    ("if K == 44 then 0 else 1 + K", 45),
    ("udiv(a₀, 2) + 1", -128),
    ("C(a + 2, 2)", 10),
    ("C(K, 2)", 50),
    ("if 200 > unsigned(a₀) then 1 else 0", 0),
  )
  expect value(formula, 8, names) == expected
}
