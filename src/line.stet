// Reads the words, names and numbers on one line of a ledger.
import printf
import unicode
import ./fraction { Fraction }
import ./natural { Natural }

// Something wrong with a line, in words for the person who typed it.
pub data Mistake { line_number: Int, message: Text }

// `rest` never starts with a space of any kind, and leaves out the line's comment.
pub type Line { pub readonly number: Int, rest: Str }

// Word processors replace straight quotes with the curly ones.
const quotes: [(Str, Str); 2] = [("\"", "\""), ("“", "”")]

pub fn Line.new(number: Int, text: Str) -> Line {
  var line = Line { number, rest: text }
  line.advance(0)
  line.drop_comment()
  line
}

pub fn Line.is_done(self) -> Bool { @rest.is_empty() }

pub fn Line.mistake(self, take message: Text) -> Mistake {
  Mistake { line_number: @number, message }
}

pub fn Line.expected(self, what: Str) -> Mistake {
  if @is_done() { return @mistake("expected {what}, but the line ends") }
  @mistake("expected {what}, but found `{printf.replace_control_chars(@peek())}`")
}

// Moves past this word or punctuation mark, if it's next.
pub fn Line.eat(edit self, word: Str) -> Bool {
  if not @peek().equals_no_case_ascii(word) { return false }
  @advance(word.size)
  true
}

pub fn Line.demand(edit self, word: Str) {
  if not @eat(word) { fail @expected("`{word}`") }
}

pub fn Line.finish(self) {
  if not @is_done() { fail @expected("the end of the line") }
}

// Reads one word as a value. `what` describes it, in case `parse` returns none.
pub fn Line.value<T: Owned>(edit self, what: Str, parse: fn(Str) -> T?) -> T {
  word = @peek()
  value = parse(word) else fail @expected(what)
  @advance(word.size)
  value
}

// Reads one word, or any text in quotes.
pub fn Line.name(edit self, what: Str) -> Str {
  name = @quoted() else @bare_name(what)
  if name.chars.all(c => c.is_space() or unicode.is_default_ignorable(c)) {
    fail @mistake("{what} can't be blank")
  }

  if name.chars.any(c => c.is_unsafe_to_print()) {
    fail @mistake("{what} can't have a control character in it")
  }

  name
}

// Without quotes, a final period may end a sentence, as in `to Ben.`, or belong to the name before
// a comma, as in `Smith, Jr.`. Either would make a new owner.
pub fn Line.owner_name(edit self, what: Str) -> Str {
  word = @next_word()  // This is empty if a quote is next.
  name = @name(what)
  if unicode.trim_where(word, c => unicode.is_default_ignorable(c)).ends_with(".") {
    fail @mistake("`{name}` ends in a period; drop the period, or put the whole name in quotes")
  }

  name
}

// Reads a list such as `Ada, Ben and Cora`. `read_one` is `Line.name` or `Line.owner_name`.
pub fn Line.names(
  edit self,
  what: Str,
  read_one: fn(edit Line, Str) -> Str fails Mistake,
) -> List<Str> {
  var names: List<Str> = [read_one(edit self, what)]
  while @eat_separator() { names.push(read_one(edit self, what)) }
  names
}

// Reads a number such as 160, 158.75, 80/3 or 26 2/3.
pub fn Line.quantity(edit self, what: Str) -> Fraction {
  is_whole = @peek().bytes.all(byte => byte.is_digit())
  number = @value(what, parse_number)
  if is_whole and @peek().has('/') { number.add(@value(what, parse_number)) } else { number }
}

// Reads a quantity, which may be a percentage.
pub fn Line.portion(edit self, what: Str) -> Fraction {
  number = @quantity(what)
  if @eat("%") { number.div(Fraction.whole(100)) } else { number }
}

// Moves past a comma, `and`, or both.
pub fn Line.eat_separator(edit self) -> Bool {
  has_comma = @eat(",")
  @eat("and") or has_comma
}

fn Line.quoted(edit self) -> Str? {
  for (opening, closing) in quotes {
    inside = @rest.strip_prefix(opening) else continue
    (name, some(_)) = inside.cut_text(closing) else fail @mistake("a closing quote is missing")

    // What looks like this name's closing quote may belong to a later one.
    if name.chars.any(is_quote) { fail @mistake("a quote is missing or doesn't match") }
    @advance(opening.size + name.size + closing.size)
    return name
  }

  none
}

// A name that starts with a digit needs quotes, so that a misplaced number can't become an owner.
fn Line.bare_name(edit self, what: Str) -> Str {
  word = @next_word()
  if word.is_empty() or word[0].is_digit() { fail @expected(what) }
  @advance(word.size)
  word
}

// Returns the next word or punctuation mark.
fn Line.peek(self) -> Str {
  word = @next_word()
  if word.is_empty() and @rest.decode_char(0) is some((_, size)) { @rest[..size] } else { word }
}

// This is empty if a punctuation mark is next.
fn Line.next_word(self) -> Str { unicode.split_prefix_where(@rest, c => not ends_word(c)).0 }

fn ends_word(c: Char) -> Bool { c.is_space() or is_quote(c) or c is ',' | ':' | ';' | '%' }

fn is_quote(c: Char) -> Bool { c is '"' | '“' | '”' }

fn Line.advance(edit self, count: Size) {
  @rest = unicode.split_prefix_where(@rest[count..], c => c.is_space()).1
}

// A `#` that isn't set off may be meant as part of a name, as in `Trust #2`. As a comment, it would
// drop the heirs after it.
fn Line.drop_comment(edit self) {
  at = find_unquoted('#', @rest) else return
  var before = @rest[..at], after = @rest[at + 1..]
  neighbors = [before.next_back(), after.next_char()]
  if at > 0 and neighbors.any(neighbor => neighbor is some(c) and not c.is_space()) {
    advice = "put the name in quotes, or spaces around the `#`"
    fail @mistake("this `#` doesn't begin a comment; {advice}")
  }

  @rest = @rest[..at]
}

fn find_unquoted(wanted: Char, text: Str) -> Int? {
  var is_quoted = false
  for (at, c) in unicode.char_indices(text) {
    if is_quote(c) { is_quoted = not is_quoted }
    if c == wanted and not is_quoted { return at }
  }

  none
}

fn parse_number(word: Str) -> Fraction? {
  if word.cut('/') is (top, some(bottom)) {
    denominator = try Natural.parse(bottom)
    if denominator.is_zero() { return none }
    return Fraction(try Natural.parse(top), denominator)
  }

  (whole, some(decimals)) = word.cut('.') else return Fraction(try Natural.parse(word), :word(1))
  Fraction(try Natural.parse(whole + decimals), try Natural.parse("1" + "0".repeat(decimals.size)))
}
