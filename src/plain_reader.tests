// A slow and obvious reader, written from "Reading a message" and "The note" in NOTES.md. It tries
// every way to cut a message into runs of words, so it can't lose a rival reading as a search
// could. It shares only `words.split` with the real one, and has to stay that way.
import ./forms { Field, Form }
import ./shelters { Shelters }
import ./values { Amount, Value, Values }
import ./words { Word }

// The textbook table for the optimal string alignment distance.
pub fn distance(a: [Char], b: [Char]) -> Int {
  var table = List.filled(a.size + 1, List.filled(b.size + 1, 0))
  for i in 0..=a.size {
    for j in 0..=b.size {
      if i == 0 or j == 0 {
        table[i][j] = i + j
        continue
      }

      replaced = table[i - 1][j - 1] + if a[i - 1] == b[j - 1] { 0 } else { 1 }
      var best = min(replaced, min(table[i - 1][j], table[i][j - 1]) + 1)
      if i > 1 and j > 1 and a[i - 1] == b[j - 2] and a[i - 2] == b[j - 1] {
        best = min(best, table[i - 2][j - 2] + 1)
      }

      table[i][j] = best
    }
  }

  table[a.size][b.size]
}

fn letters(run: [Word]) -> List<Char> {
  run.map(word => if word.is_number { "#" } else { word.text }).join("").char_list()
}

fn numbers(run: [Word]) -> List<Int> { run.filter_map(word => word.number()) }

fn typos(name: [Word], run: [Word]) -> Int? {
  size = letters(name).count(letter => letter != '#')
  allowed = if size >= 8 { 2 } else if size >= 4 { 1 } else { 0 }
  found = distance(letters(name), letters(run))
  if numbers(name) == numbers(run) and found <= allowed { found } else { none }
}

// Returns each shelter that the whole of `run` could name, with the number of typos.
pub fn shelters_named(shelters: Shelters, run: [Word]) -> List<(Text, Int)> {
  var named = List<(Text, Int)>()
  for (code, shelter) in shelters.all().to_list() {
    if typos(words.split(code), run) == 0 { named.push((code, 0)) }
    for written in [shelter.name] + shelter.aliases {
      name = words.split(written)
      found = typos(name, run) else continue
      needs_every_word = every size in 1..run.size { (typos(name, run[..size]) else 9) > found }
      if needs_every_word { named.push((code, found)) }
    }
  }

  named
}

// Returns the number that the whole of `run` is, with or without commas.
fn written_number(run: [Word]) -> Int? {
  if not run.all(word => word.is_number) { return none }
  total = try run.map(word => word.text).join("").to_int()
  if run.size == 1 { return total }

  is_grouped = run[0].text.size <= 3
    and not run[0].text.starts_with("0")
    and run[1..].all(word => word.gap == "," and word.text.size is 2 | 3)
    and run[run.size - 1].text.size == 3
  if is_grouped { total } else { none }
}

fn is_round(run: [Word]) -> Bool { run.size > 1 and run[run.size - 1].text.starts_with("0") }

fn is_grouped_as_usual(run: [Word]) -> Bool {
  sizes = run.map(word => "{word.text.size}").join("")
  (lead, middle) = (sizes[..1], sizes[1..sizes.size - 1])
  not middle.has('2') or (not middle.has('3') and (lead != "3" or run[1].text.starts_with("0")))
}

// `next` has the words after the run.
fn amount(run: [Word], next: [Word], highest: Int) -> Value? {
  for more in 1..=next.size {
    longer = run + next[..more]
    is_too_large = is_round(longer) and (written_number(longer) else 0) > highest
    if is_too_large and (more == 1 or is_grouped_as_usual(longer)) { return none }
  }

  total = try written_number(run)
  if run.size > 1 and total > highest and not is_round(run) { return none }
  if Amount.of(total) is some(fitting) { return :number(fitting) }
  if run.size > 1 { :too_large } else { none }
}

// Returns each value that the whole of `run` could give a field, with the number of typos.
fn values_of(field: Field, shelters: Shelters, run: [Word], next: [Word]) -> List<(Value, Int)> {
  match field.kind {
    :shelter => shelters_named(shelters, run).map(((code, typos)) => (Value.shelter(code), typos))
    :number => if amount(run, next, field.max else 99_999) is some(value) {
      [(value, 0)]
    } else {
      []
    }
    :choice => field.options
      .filter(
        option => run is [word]
          and (option.name == word.text or option.aliases.any(alias => alias == word.text))
      )
      .map(option => (Value.option(option.name), 0))
    :note => []
  }
}

// An answer is `early` if its report has no shelter yet.
pub type Sent = report | early_answer | answer | fix

type Labeled = before | after | nowhere

// A run of words, read as one field.
data Part {
  field: Text,
  labeled: Labeled,
  value: Value,
  typos: Int,
  has_unit: Bool,
  start: Int = 0,
  end: Int = 0,
}

fn is_label(field: Field, word: Word) -> Bool {
  field.name == word.text or field.aliases.any(alias => alias == word.text)
}

fn is_unit(field: Field, word: Word) -> Bool { field.units.any(unit => unit == word.text) }

// Returns each way that the whole of `run` is a field's value, with or without a unit.
fn bare_parts(
  field: Field,
  shelters: Shelters,
  run: [Word],
  next: [Word],
  labeled: Labeled,
) -> List<Part> {
  last = run.size - 1
  has_unit = last > 0 and is_unit(field, run[last])
  found = if has_unit {
    values_of(field, shelters, run[..last], run[last..])
  } else {
    values_of(field, shelters, run, next)
  }

  found.map(((value, typos)) => Part { field: field.name, labeled, value, typos, has_unit })
}

fn parts_of(form: Form, shelters: Shelters, run: [Word], next: [Word]) -> List<Part> {
  var parts = List<Part>()
  for field in form.fields {
    parts += bare_parts(field, shelters, run, next, :nowhere)
    last = run.size - 1
    if last == 0 { continue }
    if is_label(field, run[0]) {
      parts += bare_parts(field, shelters, run[1..], next, :before)
    }

    if is_label(field, run[last]) and field.kind is :number | :choice {
      parts += bare_parts(field, shelters, run[..last], run[last..], :after)
    }
  }

  parts
}

fn is_in_order(parts: [Part], unlabeled: [Text]) -> Bool {
  every at in 0..parts.size {
    (part, filled) = (parts[at], parts[..at].map(before => before.field))
    empty = unlabeled.filter(name => not filled.has(name))
    has_skipped = empty != unlabeled.last_items(empty.size)
    not filled.has(part.field)
      and (part.labeled != :nowhere
        or (empty.first() == part.field and (part.value is :shelter(_) or not has_skipped)))
  }
}

fn has_labels_in_place(parts: [Part], sent: Sent) -> Bool {
  every at in 0..parts.size {
    is_known = sent == :answer or parts[..at].any(before => before.value is :shelter(_))
    parts[at].labeled != :after or (is_known and sent != :fix)
  }
}

fn is_terse(parts: [Part]) -> Bool {
  parts.all(part => part.labeled != :after and not part.has_unit)
}

// Returns, for each n, every way to read the first n words as fields other than the note.
fn openings(
  form: Form,
  shelters: Shelters,
  words: [Word],
  unlabeled: [Text],
  sent: Sent,
) -> List<List<List<Part>>> {
  // `cuts[n]` has every way to read the first n words as parts, in any order.
  var cuts: List<List<List<Part>>> = [[[]]]
  for end in 1..=words.size {
    var ways = List<List<Part>>()
    for start in 0..end {
      if cuts[start].is_empty() { continue }
      for part in parts_of(form, shelters, words[start..end], words[end..]) {
        for before in cuts[start] {
          if before.size < form.fields.size { ways.push(before + [Part { ..part, start, end }]) }
        }
      }
    }

    cuts.push(ways)
  }

  cuts.map(
    ways => ways.filter(parts => is_in_order(parts, unlabeled) and has_labels_in_place(parts, sent))
  )
}

fn values_in(parts: [Part]) -> Values { Map.of(parts, part => (part.field, part.value)) }

// Returns the values and the number of typos of every reading that has no note, or of the terse
// ones if there are any.
pub fn read(
  form: Form,
  shelters: Shelters,
  words: [Word],
  unlabeled: [Text],
  sent: Sent,
) -> List<(Values, Int)> {
  all = openings(form, shelters, words, unlabeled, sent)[words.size]
  all
    .filter(parts => is_terse(parts) or not all.any(other => is_terse(other)))
    .map(parts => (values_in(parts), parts.sum(part => part.typos)))
}

// A reading's other values, and the word that its note begins at.
pub data Noted { values: Values, start: Int, is_labeled: Bool }

// `or_else` is the other way to take it, which the sender has to be asked about.
// `last_label` has that label's position, and whether it follows its value.
pub data WithNote { noted: Noted, typos: Int, last_label: (Int, Bool)?, or_else: Noted? = none }

fn last_label_in(parts: [Part]) -> (Int, Bool)? {
  part = try parts.last_where(each => each.labeled != :nowhere)
  if part.labeled == :after { (part.end - 1, true) } else { (part.start, false) }
}

fn may_go_unlabeled(form: Form, before: [Part], note: [Word]) -> Bool {
  before.any(part => part.value is :shelter(_))
    and before[before.size - 1].value is not :shelter(_)
    and note.any(word => not word.is_number)
    and not form.fields.any(field => is_unit(field, note[0]))
}

// Returns every reading that has a note. `unlabeled` leaves the note out.
pub fn read_with_note(
  form: Form,
  shelters: Shelters,
  words: [Word],
  unlabeled: [Text],
  sent: Sent,
) -> List<WithNote> {
  var all = List<WithNote>()
  for start, ways in openings(form, shelters, words, unlabeled, sent)[..words.size] {
    is_labeled = start + 1 < words.size
      and form.fields.any(field => field.kind == :note and is_label(field, words[start]))
    for parts in ways {
      (given, typos) = (values_in(parts), parts.sum(part => part.typos))
      last_label = last_label_in(parts)
      if is_labeled {
        noted = Noted { values: given, start: start + 1, is_labeled }
        all.push(WithNote { noted, typos, last_label })
      } else if sent == :report and may_go_unlabeled(form, parts, words[start..]) {
        (earlier, last) = (parts[..parts.size - 1], parts[parts.size - 1])
        is_unsure = last.labeled == :nowhere
          and form.fields.any(field => field.name == last.field and not field.is_required)
          and words[start].gap.is_blank()
        longer = Noted { values: values_in(earlier), start: last.start, is_labeled }
        or_else = if is_unsure { some(longer) } else { none }
        noted = Noted { values: given, start, is_labeled }
        all.push(WithNote { noted, typos, last_label, or_else })
      }
    }
  }

  all
}
