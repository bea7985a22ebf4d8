// Checks between a form's fields, such as "men + women <= people".
import ./values { Amount, Values }
import ./words

pub type Term = field(Text) | constant(Amount)

pub table Comparison | sign: Str {
  at_most            | "<="
  at_least           | ">="
  equal              | "="
}

pub data Check { left: List<Term>, comparison: Comparison, right: List<Term> }

pub fn parse(text: Str) -> Check? {
  comparison = try Comparison.all.first_where(each => text.contains(each.sign))
  (left, right) = text.cut_text(comparison.sign)
  Check { left: try parse_sum(left), comparison, right: try parse_sum(try right) }
}

fn parse_sum(text: Str) -> List<Term>? {
  var terms = List<Term>()
  for part in text.split('+') {
    // A sign such as - or < mustn't be dropped as if it were a separator.
    if part.chars.any(c => c != ' ' and words.is_separator(c)) { return none }
    word = try words.only_word(part)
    terms.push(
      if word.is_number { :constant(try Amount.of(try word.number())) } else { :field(word.text) }
    )
  }

  terms
}

// Writes the check as it's parsed, with `show` for each term.
pub fn Check.write(self, show: fn(Term) -> Text) -> Text {
  "{@left.map(term => show(term)).join("+")} {@comparison.sign} {@right.map(term => show(term)).join("+")}"
}

pub fn Check.text(self) -> Text {
  @write(term => match term {
    :field(name) => name
    :constant(amount) => "{amount}"
  })
}

spec fn is_left_out(term: Term, values: Values) -> Bool {
  term is :field(name) and values.get(name) is not some(:number(_))
}

spec fn given_total(terms: [Term], values: Values) -> Int {
  terms.sum(term => match term {
    :constant(amount) => Int(amount)
    :field(name) => if values.get(name) is some(:number(amount)) { Int(amount) } else { 0 }
  })
}

// The two sums compare as the check says, or a field that's left out could make up the difference.
pub spec fn Check.passes(self, values: Values) -> Bool {
  (left, right) = (given_total(@left, values), given_total(@right, values))
  left == right
    or if left < right {
      @comparison == :at_most or @left.any(term => is_left_out(term, values))
    } else {
      @comparison == :at_least or @right.any(term => is_left_out(term, values))
    }
}

// A field that's left out could be any amount, so a check is broken only if none would mend it.
pub fn Check.is_broken_by(self, values: Values) -> Bool {
  claim result == not @passes(values)

  match @comparison {
    :at_most => surely_exceeds(@left, @right, values)
    :at_least => surely_exceeds(@right, @left, values)
    :equal => surely_exceeds(@left, @right, values) or surely_exceeds(@right, @left, values)
  }
}

fn surely_exceeds(larger: [Term], smaller: [Term], values: Values) -> Bool {
  smaller.all(term => term.amount(values) is not none)
    and least_sum(larger, values) > least_sum(smaller, values)
}

fn least_sum(terms: [Term], values: Values) -> Int {
  terms.sum(term => Int(term.amount(values) else 0))
}

pub fn Term.amount(self, values: Values) -> Amount? {
  match self {
    :constant(amount) => amount
    :field(name) => if values.get(name) is some(:number(amount)) { amount } else { none }
  }
}
