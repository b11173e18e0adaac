fn is_chosen(texts: [Str], name: Str) -> Bool { chooses(texts.map(text => Pattern(text)), name) }

test is_chosen {
  [], "Cart::pays"                       => true
  ["Cart::pays"], "Cart::pays"           => true
  ["pays"], "Cart::pays"                 => false
  ["Cart"], "Cart::pays"                 => false
  ["cart::*"], "Cart::pays"              => false
  ["Cart::*"], "MiniCart::opens"         => false
  ["Cart::pays*"], "Cart::pays"          => true
  ["*a*a*"], "Cart::pays"                => true
  ["ab*ba"], "aba"                       => false
  ["Search::*", "*::pays"], "Cart::pays" => true
  [" Cart::pays"], "Cart::pays"          => false
  ["Cart::pay?"], "Cart::pays"           => false
  ["Cart::paid?"], "Cart::paid?"         => true
  ["adds[1]"], "adds[1]"                 => true
  ["adds[1]"], "adds1"                   => false
  [`gets /{id}`], `gets /{id}`           => true
  [`gets /{id}`], "gets /7"              => false
  [`Shop\*`], `Shop\Cart::pays`          => true
  [`Shop\Cart::*`], `Shop\Cart::pays`    => true
  ["*"], "two\nlines/of.é"               => true
}

table Symbol | text: Str {
  star       | "*"
  plain      | "a"
  accented   | "é"
  question   | "?"
  backslash  | `\`
  bracket    | "["
}

type Symbols = List<Symbol> where it.size <= 6

fn spelled(symbols: [Symbol]) -> Text { symbols.map(symbol => symbol.text).join("") }

// A slow, plain model, which tries every text for each star.
fn model_fits(pattern: [Symbol], name: [Symbol]) -> Bool {
  first = pattern.first() else return name.is_empty()
  if first != :star {
    return name.first() == first and model_fits(pattern[1..], name[1..])
  }

  for taken in 0..=name.size {
    if model_fits(pattern[1..], name[taken..]) { return true }
  }

  false
}

test "a pattern fits just the names that the model does" (pattern: Symbols, other: Symbols) {
  // Random names seldom fit, so the rest are made by filling in one kind of symbol.
  filled = Symbol.all.map(kind => {
    pattern.flat_map(symbol => if symbol == kind { copy other[..] } else { [symbol] })
  })

  for name in filled + [other] {
    expect Pattern(spelled(pattern)).fits(spelled(name)) == model_fits(pattern, name)
  }
}

test "a very long name that nearly fits doesn't take long" {
  name = "a?".repeat(1 << 20)
  expect not Pattern("*a*a*a*{"a?".repeat(1000)}b*").fits(name)
}
