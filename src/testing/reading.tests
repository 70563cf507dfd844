// Reads printed formulas by the rules of school algebra. It shares nothing with the program's
// parser, which can't read a prime anyway.
import ../formula { Addend, Formula, Sign }

pub type Token = number(Text) | name(Text) | power(Size) | symbol(Char)

// Reads formulas with an equals sign between each two.
pub fn identity(tokens: [Token]) -> List<Formula> {
  tokens.split_where(it => it == :symbol('=')).map(side => {
    var reader = Reader { tokens: side }
    read_back = reader.sum()
    if reader.at != side.size { panic("something is left over in {side}") }
    read_back
  })
}

pub fn plain_identity(text: Str) -> List<Formula> {
  var tokens = List<Token>(), spaced = copy text
  for symbol in ["+", "-", "*", "/", "(", ")", "="] {
    spaced = spaced.replace(symbol, " {symbol} ")
  }

  for word in spaced.replace("^", " ^").words() {
    first = word.char_list()[0]
    tokens.push(match first {
      '+' | '-' | '*' | '/' | '(' | ')' | '=' => :symbol(first)
      '^' => power(word[1..])
      else => atom(word)
    })
  }

  identity(tokens)
}

pub fn atom(word: Str) -> Token {
  if word[0] is '0'..='9' | '.' { :number(word) } else { :name(word) }
}

pub fn power(digits: Str) -> Token { :power(digits.to_int() else panic("{digits} isn't a power")) }

type Reader { tokens: [Token], at: Int = 0 }

fn Reader.eat(edit self, symbol: Char) -> Bool {
  if @tokens.get(@at) != Token.symbol(symbol) { return false }
  @at += 1
  true
}

fn Reader.sum(edit self) -> Formula {
  var addends = List<Addend>(), sign: Sign = if @eat('-') { :minus } else { :plus }
  loop {
    addends.push(Addend { sign, formula: @product() })
    sign = if @eat('+') { :plus } else if @eat('-') { :minus } else { break }
  }

  if addends is [Addend { sign: :plus, formula: only }] { only } else { :sum(addends) }
}

fn Reader.product(edit self) -> Formula {
  var product = @factor()
  loop {
    if @eat('*') {
      product = :product([product, @factor()])
    } else if @eat('/') {
      product = :quotient(product, @factor())
    } else {
      return product
    }
  }
}

fn Reader.factor(edit self) -> Formula {
  first = @tokens.get(@at) else panic("{@tokens} ends too soon")
  @at += 1
  base: Formula = match first {
    :number(digits) => :number(digits)
    :name(name) => :name(name)
    :symbol('(') => {
      inner = @sum()
      if not @eat(')') { panic("a bracket isn't closed in {@tokens}") }
      inner
    }
    else => panic("{first} is out of place in {@tokens}")
  }

  some(:power(count)) = @tokens.get(@at) else return base
  @at += 1
  :power(base, count)
}
