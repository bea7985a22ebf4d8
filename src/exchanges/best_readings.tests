// Compares what a message is taken to mean with the best readings that the plain reader finds.
import ../desks { Desk }
import ../inbox { Receipt }
import ../messages { Incoming, Outcome }
import ../plain_reader { Noted, Sent, WithNote }
import ../samples { confusing_form, confusing_phrases, confusing_shelters, show, with_note }
import ../state { State }
import ../values { Values }
import ../words { Word }

// Returns the readings that no other beats, by the rule in NOTES.md and the limits of
// `confusing_form`. Each is `given` with what the text adds.
fn best_readings(desk: Desk, given: Values, text: Str, unlabeled: [Text], sent: Sent) -> Set<Text> {
  form = desk.state.form("shelter")
  all = plain_reader.read(form, desk.state.shelters, words.split(text), unlabeled, sent)
  ranked = all.map(((added, typos)) => {
    filled = joined(given, added)
    ((typos, is_broken(filled)), show(form, filled))
  })

  best = ranked.map(each => each.0).min()
  Set.of(ranked.filter(each => each.0 == best).map(each => each.1))
}

fn joined(given: Values, added: Values) -> Values {
  var filled = copy given
  for name, value in added { filled[name] = value }
  filled
}

fn is_broken(filled: Values) -> Bool {
  (people, children) = (amount_of(filled, "people") else 5000, amount_of(filled, "children") else 0)
  people > 5000 or children > min(people, 1000)
}

fn amount_of(given: Values, name: Str) -> Int? {
  if given.get(name) is some(:number(amount)) { amount } else { none }
}

fn understood(desk: Desk, receipt: Receipt) -> Set<Text> {
  if receipt.outcome == :refused { return Set() }
  Set.of(desk.meanings().map(each => show(desk.state.form("shelter"), each)))
}

test "a report or a correction is saved only with its one best reading, and a tie offers them all" {
  set_time_limit(120s)
  var start = Desk { state: State { shelters: confusing_shelters() }, limit: 1000 }
  form = confusing_form(each(0..4))
  start.state.forms.put("shelter", form)
  is_correction = each(false, true)
  if is_correction { expect start.send("sh at r p 2 c 1 w yes").starts_with("OK") }
  (opening, given, unlabeled, sent): (Text, Values, List<Text>, Sent) = if is_correction {
    ("fix 1", start.state.report("017", 1).values, [], :fix)
  } else {
    ("sh", Values(), form.fields.map(field => "{field.name}"), :report)
  }

  var ties = 0, saves = 0
  for first in confusing_phrases {
    for second in confusing_phrases {
      var desk = copy start
      expected = best_readings(desk, given, first + second, unlabeled, sent)
      receipt = desk.post(Incoming { via: "modem", from: "017", text: opening + first + second })
      expect understood(desk, receipt) == expected
      if receipt.report is not none { saves += 1 }
      if expected.size > 1 {
        expect receipt.outcome == :asked
        ties += 1
      }
    }
  }

  expect ties > 0 and saves > 0
}

fn unbeaten(all: [WithNote], given: Values) -> List<WithNote> {
  ranked = all.map(each => {
    ((-each.noted.start, each.typos, is_broken(joined(given, each.noted.values))), each)
  })

  best = ranked.map(each => each.0).min()
  ranked.filter(each => each.0 == best).map(each => each.1)
}

// Returns the readings with a note that no other beats, and the best that give the last label to
// the value on its other side. Each has what the text adds to `given`.
fn best_notes(
  desk: Desk,
  given: Values,
  said: [Word],
  unlabeled: [Text],
  sent: Sent,
) -> List<Noted> {
  all = plain_reader.read_with_note(
    desk.state.form("shelter"),
    desk.state.shelters,
    said,
    unlabeled,
    sent,
  )
  first = unbeaten(all, given)
  turned = first
    .filter(each => not each.noted.is_labeled and each.noted.values.has("people"))
    .filter_map(each => each.last_label.map(((at, is_after)) => (at, not is_after)))
  others = all.filter(
    each => each.noted.values.has("people") and each.last_label is some(label) and turned.has(label)
  )

  var best = List<Noted>()
  for each in first + unbeaten(others, given) {
    best.push(each.noted)
    if each.or_else is some(other) { best.push(other) }
  }

  best.map(noted => Noted { ..noted, values: joined(given, noted.values) })
}

// Checks one message against the plain reader, and returns what came of it.
fn expect_plain_note(
  start: Desk,
  given: Values,
  opening: Str,
  text: Str,
  unlabeled: [Text],
  sent: Sent,
) -> Outcome {
  var desk = copy start
  (form, said) = (desk.state.form("shelter"), words.split(text))
  receipt = desk.post(Incoming { via: "modem", from: "017", text: opening + text })
  without_note = best_readings(desk, given, text, unlabeled, sent)
  if not without_note.is_empty() {
    expect understood(desk, receipt) == without_note
    return receipt.outcome
  }

  best = best_notes(desk, given, said, unlabeled, sent)
  strays =
    best.filter(noted => not noted.is_labeled and said[noted.start..].any(word => word.is_number))
  if strays.count(noted => not noted.values.has("people")) == best.size {
    // An answer that isn't understood gets its question again.
    expect if sent == :answer { desk.meanings() == [given] } else { receipt.outcome == :refused }
    return :refused
  }

  expected = Set.of(best.map(noted => {
    var all = copy noted.values
    all["note"] = :note(said[noted.start..].map(word => word.text).join(" "))
    show(form, all)
  }))

  expect understood(desk, receipt) == expected
  if expected.size > 1 or not strays.is_empty() {
    expect desk.choices("017") is not none
  } else if best[0].values.has("place")
      and best[0].values.has("people")
      and not is_broken(best[0].values) {
    expect receipt.report is not none
  }

  receipt.outcome
}

const wordy_pieces: List<Text> = [
  " rampur", " 2", " 1", ",200", " r", " p", " c", " w", " yes", " note", " help", ", help",
]

test "a message that may have a note is saved only with its one best reading, or asked about" {
  set_time_limit(120s)
  var start = Desk { state: State { shelters: confusing_shelters() }, limit: 2000 }
  shift = each(0, 1, 3)
  form = confusing_form(shift)
  start.state.forms.put("shelter", with_note(form, at: 4 - shift))
  order = form.fields.map(field => "{field.name}")
  (before, opening, lead, unlabeled, sent): (Text, Text, Text, List<Text>, Sent) = each(
    ("", "sh", " at rakpur", order, :report),
    ("", "sh", " p 2 at rampur", order, :report),
    ("sh at p1", "", "", ["people"], :answer),
    ("sh at p1 p 2", "fix 1", "", [], :fix),
  )
  _ = start.send(before)
  given = start.meanings().first() else Values()

  var outcomes = Set<Text>()
  for first in wordy_pieces {
    for second in wordy_pieces {
      for third in wordy_pieces {
        text = lead + first + second + third
        outcomes.add(expect_plain_note(start, given, opening, text, unlabeled, sent).name)
      }
    }
  }

  // No FIX as short as these needs a question.
  usual: List<Text> = if sent == :fix {
    ["corrected", "refused"]
  } else {
    ["saved", "asked", "refused"]
  }

  expect outcomes == Set.of(usual)
}
