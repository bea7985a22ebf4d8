// Finds every terse way to read some words as the fields of a form, or if there's none, every wordy
// way. Choosing among them is left to ranking.stet, so nothing else here may prefer one.
import unicode
import ./forms { Field, Form }
import ./shelters { Match, Shelters }
import ./values { Amount, Value, Values }
import ./words { Word }

pub data Reading {
  values: Values,  // just the fields that the words give, apart from the note
  typos: Int = 0,
  is_wordy: Bool = false,  // It has a unit, a note, or a label after its value.
  note: Tail? = none,
  last_label: Placed? = none,  // apart from the note's
}

// The position of a label among the words, and which side of its value it's on.
pub data Placed { at: Int, is_after: Bool }

// The last words of a message, read as the note that's named `field`. `loose` is a value straight
// before it that may have been meant as its beginning, as "no" may in "no medicine".
pub data Tail { field: Text, word_count: Int, is_labeled: Bool, loose: Loose? = none }
  where word_count >= 1

// An optional value without a label, and how many words a note that began with it would have.
pub data Loose { field: Text, note_words: Int }

pub fn Reading.note_words(self) -> Int { @note?.word_count else 0 }

// Returns the reading whose note begins with the loose value instead, if there is one.
pub fn Reading.with_loose_in_note(self) -> Reading? {
  claim if result is some(other) { other.is_within(self) }

  note = try @note
  loose = try note.loose
  var other = Reading { ..self, note: Tail { ..note, word_count: loose.note_words, loose: none } }
  other.values.retain((name, _) => name != loose.field)
  other
}

// Whether it gives no field that `other` doesn't, and has a note just if that does, labeled alike.
pub spec fn Reading.is_within(self, other: Reading) -> Bool {
  (every name, _ in @values { other.values.has(name) })
    and if @note is some(note) {
      other.note is some(theirs)
        and note.field == theirs.field
        and note.is_labeled == theirs.is_labeled
    } else {
      other.note is none
    }
}

pub fn Reading.laid_over(self, earlier: Values) -> Values {
  var all = copy earlier
  for name, value in @values { all[name] = value }
  all
}

// Where a label may follow its number or option.
pub type LabelsAfter = nowhere | once_shelter_is_named | anywhere

// Whether it only has fields that the words label, or that need no label.
pub spec fn Reading.is_named_by(self, form: Form, words: [Word], unlabeled: [Text]) -> Bool {
  (every name, _ in @values { unlabeled.has(name) or form.is_labeled(name, words) })
    and if @note is some(note) {
      form.is_note(note.field)
        and if note.is_labeled {
          form.is_labeled(note.field, words)
        } else {
          unlabeled.has(note.field)
        }
    }
}

pub type Unreadable =
  | unknown_shelter(Text)  // the word where a shelter should begin
  | unexpected(Text)       // the furthest word that a reading got stuck at
  | too_many_readings
  | too_many_wordy_readings  // and no terse one
  | long_note

// Whether the words may have a wordy reading, even though none was returned.
pub fn Unreadable.hides_wordy_reading(self) -> Bool {
  self is :too_many_wordy_readings | :long_note
}

// Other changes wait while a message is read, so a search gives up after this much work. Real
// messages take a few dozen steps and one or two lookups.
const most_steps = 500
const most_lookups = 8

// Every word has to be used, as a label, a unit, or in a value or the note. Values without labels
// fill the fields that are named in `unlabeled`, in order. There's at least one reading unless this
// fails.
pub fn find(
  form: Form,
  shelters: Shelters,
  words: [Word],
  unlabeled: [Text],
  labels_after: LabelsAfter,
) -> List<Reading> fails Unreadable {
  claim if succeeds {
    every reading in result { reading.is_named_by(form, words, unlabeled) }
  }

  var search = Search { form, shelters, words, unlabeled, labels_after }
  search.go_on(0, Reading { values: Values() }, :no_shelter)

  // This comes second, so that its extra work can't get a terse message refused.
  if search.found.is_empty() {
    search.steps = 0
    search.last_lettered = words.find_last_where(word => word.has_letter())
    search.go_on(0, Reading { values: Values(), is_wordy: true }, :no_shelter) catch Unreadable(_) {
      fail Unreadable.too_many_wordy_readings
    }
  }

  if not search.found.is_empty() { return search.found }
  stuck = words[search.furthest].text
  is_shelter = search.lookups.get(search.furthest)?.is_empty() == true
  fail if is_shelter { Unreadable.unknown_shelter(stuck) } else { Unreadable.unexpected(stuck) }
}

type Search {
  form: read Form,
  shelters: read Shelters,
  words: [Word],
  unlabeled: [Text],
  labels_after: LabelsAfter,
  found: List<Reading> = [],
  furthest: Int = 0,
  steps: Int = 0,
  lookup_count: Int = 0,
  last_lettered: Int? = none,              // the last word that has a letter
  lookups: Map<Int, List<Match>> = Map(),  // by the word that they start at
}

// Whether it's still the same search as `before`, and all that it has found since is named.
spec fn Search.follows(self, before: Search) -> Bool {
  identical(@form, before.form)
    and identical(@words, before.words)
    and identical(@unlabeled, before.unlabeled)
    and if before.found.all(each => before.names(each)) { @found.all(each => @names(each)) }
}

spec fn Search.names(self, reading: Reading) -> Bool {
  reading.is_named_by(@form, @words, @unlabeled)
}

// What a reading so far ends with, which says whether a note may follow without its label.
type Ending = no_shelter | shelter | value | loose(Loose)

// Tries each way to read one more field, from the word at `at`.
// allow(may-not-terminate): Each level fills another of a form's fields, which are 20 at most.
fn Search.go_on(edit self, at: Int, so_far: Reading, ending: Ending) fails Unreadable {
  proved require @names(so_far)

  claim @follows(old self)

  @steps += 1
  if @steps > most_steps { fail Unreadable.too_many_readings }
  if at == @words.size { return @found.push(so_far) }
  @furthest = max(@furthest, at)

  form = @form
  for field in form.fields {
    if field.kind == :note {
      if so_far.is_wordy { @try_note(field, at, so_far, ending) }
      continue
    }

    if so_far.values.has(field.name) { continue }
    if at + 1 < @words.size and field.labels().has(@words[at].text) {
      @try_field(field, at + 1, so_far, ending, label: :before)
    }

    if @is_next(field, so_far.values) { @try_field(field, at, so_far, ending, label: :left_out) }
    if @may_label_follow(field, so_far) { @try_field(field, at, so_far, ending, label: :after) }
  }
}

fn Search.may_label_follow(self, field: Field, so_far: Reading) -> Bool {
  so_far.is_wordy and field.kind != :shelter and match @labels_after {
    :nowhere => false
    :once_shelter_is_named => values.shelter_in(so_far.values) is not none
    :anywhere => true
  }
}

// Once a label has skipped ahead, a bare value could be for a skipped field or for a later one. So
// it's only accepted if it's the shelter. The note has no place in the order.
fn Search.is_next(self, field: Field, given: Values) -> Bool {
  next = @unlabeled.find_where(name => not given.has(name) and @form.field(name)?.kind != :note)
    else return false
  @unlabeled[next] == field.name
    and (field.kind == :shelter or not @unlabeled[next..].any(name => given.has(name)))
}

// Tries the rest of the words as the note.
fn Search.try_note(edit self, field: Field, at: Int, so_far: Reading, ending: Ending) {
  proved require @names(so_far)
    and field.kind == :note
    and any known in @form.fields { identical(known, field) }

  claim @follows(old self)

  rest = @words[at..]
  if rest.size > 1 and field.labels().has(rest[0].text) {
    note = Tail { field: field.name, word_count: rest.size - 1, is_labeled: true }
    return @found.push(Reading { ..so_far, note })
  }

  // Straight after a shelter's name, it could be the rest of another's.
  if not @unlabeled.has(field.name) or ending is :no_shelter | :shelter { return }
  has_letter = @last_lettered is some(last) and at <= last
  if not has_letter or @form.is_unit(rest[0].text) { return }
  var note = Tail { field: field.name, word_count: rest.size, is_labeled: false }
  if ending is :loose(loose) and unicode.trim(rest[0].split_gap().0).is_empty() {
    note.loose = loose
  }

  @found.push(Reading { ..so_far, note })
}

type LabelPlace = before | after | left_out

// Tries each way to read a value from the word at `at`.
fn Search.try_field(
  edit self,
  field: Field,
  at: Int,
  so_far: Reading,
  ending: Ending,
  label: LabelPlace,
) fails Unreadable {
  proved require @names(so_far) and match label {
    :before => @form.is_labeled(field.name, @words)
    :after => any known in @form.fields { identical(known, field) }
    :left_out => @unlabeled.has(field.name)
  }

  claim @follows(old self)

  @furthest = max(@furthest, at)
  var spans = match field.kind {
    :shelter => @shelters_at(at)
    :number => numbers_in(@words[at..], field.highest())
    :choice => options_for(field, @words[at])
    :note => panic("a note is read by try_note")
  }

  if so_far.is_wordy { spans += with_unit(spans, field, @words[at..]) }
  next: Ending = match ending {
    :no_shelter => if field.kind == :shelter { :shelter } else { :no_shelter }
    :shelter | :value | :loose(_) => if label == :left_out and not field.is_required {
      :loose(Loose { field: field.name, note_words: @words.size - at })
    } else {
      :value
    }
  }

  for span in spans {
    var end = at + span.word_count
    var last_label = so_far.last_label
    if label == :before { last_label = Placed { at: at - 1, is_after: false } }
    if label == :after {
      if end == @words.size or not field.labels().has(@words[end].text) { continue }
      last_label = Placed { at: end, is_after: true }
      end += 1
    }

    var longer = Reading { ..so_far, typos: so_far.typos + span.typos, last_label }
    longer.values[field.name] = span.value
    @go_on(end, longer, next)
  }
}

// One way to read the next few words as a value.
data Span { value: Value, word_count: Int = 1, typos: Int = 0 }

// Returns the spans that one of the field's units follows, each with that unit.
fn with_unit(spans: [Span], field: Field, words: [Word]) -> List<Span> {
  spans
    .filter(span => words.get(span.word_count) is some(next) and field.has_unit(next.text))
    .map(span => Span { ..span, word_count: span.word_count + 1 })
}

fn Search.shelters_at(edit self, at: Int) -> List<Span> fails Unreadable {
  if not @lookups.has(at) {
    if @lookup_count == most_lookups { fail Unreadable.too_many_readings }
    @lookup_count += 1

    // A name could begin at a unit or after it. One lookup does both, so units don't use them up.
    var runs: List<[Word]> = [@words[at..]]
    if @form.is_unit(@words[at].text) { runs.push(@words[at + 1..]) }
    for offset, found in shelters.matches(@shelters, runs) { @lookups[at + offset] = found }
  }

  @lookups[at].map(found => Span {
    value: :shelter(found.code),
    word_count: found.word_count,
    typos: found.typos,
  })
}

fn options_for(field: Field, word: Word) -> List<Span> {
  field.options
    .filter(option => option.words().has(word.text))
    .map(option => Span { value: :option(option.name) })
}

// A comma may separate two numbers, or group the digits of one, as in 1,200 or 1,20,000. The second
// is only a reading if the field allows such a number, or it's round, as 6,000 is. A round number
// that's too large mustn't pass for several small ones.
fn numbers_in(words: [Word], highest: Amount) -> List<Span> {
  var total = words[0].number() else return []
  var spans: List<Span> = [Span { value: :number(Amount.of(total) else return []) }]
  if words[0].text.size > 3 or words[0].text.starts_with("0") { return spans }

  for at, word in words[1..] {
    if word.gap != "," or word.text.size is not 2..=3 { break }
    group = word.number() else break
    total = total.checked_mul(10.pow(word.text.size))?.checked_add(group) else break
    is_round = word.text.size == 3 and group < 100
    if is_round and total > highest {
      is_one_number = is_in_lakhs_or_thousands(words[..at + 2])
      spans.retain(span => not is_one_number and span.word_count != at + 1)
    }

    if is_round or (word.text.size == 3 and total <= highest) {
      value: Value = if Amount.of(total) is some(amount) { :number(amount) } else { :too_large }
      spans.push(Span { value, word_count: at + 2 })
    }
  }

  spans
}

// Other groups may well be several numbers, as 500,12,000 may. But no number begins with a 0, so
// 100,00,000 is a hundred lakhs.
fn is_in_lakhs_or_thousands(groups: [Word]) -> Bool {
  middle = groups[1..groups.size - 1]
  has_lakhs = groups[0].text.size <= 2 or groups[1].text.starts_with("0")
  middle.all(group => group.text.size == 3)
    or (has_lakhs and middle.all(group => group.text.size == 2))
}
