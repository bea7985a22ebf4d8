// Compares the service with a plain list of reports, which follows the rules about corrections and
// resends in NOTES.md. Here phones share shelters, and may answer either way.
import ./desks { Desk }
import ./inbox { Receipt }
import ./messages { Incoming, Outcome }
import ./samples { show }

type Place = b1 | b2 | b3
type People = Int where 0 <= it <= 2
type Water = yes | no

type Need = rice | oil

// `note` is what a note's words are, however they're written.
data Said { place: Place, people: People, water: Water?, note: Need? }

fn Said.text(self) -> Text {
  "{@place.name.upper_ascii()} {@people} 0 {@water?.name else "-"} {@note?.name else "-"}"
}

fn Need.wording(self, is_loud: Bool) -> Text {
  if is_loud { "{@name.upper_ascii()}!" } else { @name }
}

fn Said.has_numbers_of(self, other: Said) -> Bool { @people > 0 and @people == other.people }

// When it was sent, and then when it arrived.
type Time = (Moment, Moment)

data Kept {
  from: Text,
  number: Int,
  said: Said,
  time: Time,
  earlier: List<Said> = [],
  wording: Text?,
  noted_in: Int,
}

// Besides the reports, it has the message's sender, its step, the wording of its note, their answer
// to any question, and how many they are asked.
type Model {
  kept: List<Kept> = [],
  from: Text = "",
  step: Int = 0,
  wording: Text? = none,
  answer: Bool = true,
  questions: Int = 0,
}

fn Model.ask(edit self) -> Bool {
  @questions += 1
  @answer
}

// Returns the positions of the sender's reports, newest first.
fn Model.own(self) -> List<Int> {
  all = List.filled_by(@kept.size, at => Int(at))
  all.filter(at => @kept[at].from == @from).sorted_by(at => @kept[at].time).reversed()
}

fn Model.is_last(self, at: Int) -> Bool {
  @own().first_where(other => @kept[other].said.place == @kept[at].said.place) == at
}

fn Model.add(edit self, said: Said, time: Time, earlier: [Said] = []) -> (Outcome, Int) {
  number = @own().size + 1
  @kept.push(Kept {
    from: @from,
    number,
    said,
    time,
    earlier: copy earlier,
    wording: @wording,
    noted_in: @step,
  })

  (:saved, number)
}

fn Model.change(edit self, at: Int, said: Said) {
  edit kept = @kept[at]
  kept.earlier.push(kept.said)
  if said.place != kept.said.place { kept.noted_in = @step }
  kept.said = said
}

fn Model.correct(edit self, at: Int, said: Said) -> (Outcome, Int) {
  was = @kept[at].said.place
  others = @own().filter(other => other != at and @kept[other].said.place == was)
  if said.place != was and not others.is_empty() and @ask() {
    for other in others {
      @change(other, Said { ..@kept[other].said, place: said.place })
    }
  }

  @change(at, said)
  if @wording is not none and @wording != @kept[at].wording {
    @kept[at].wording = @wording
    @kept[at].noted_in = @step
  }

  (:corrected, @kept[at].number)
}

fn Model.resend(edit self, at: Int) -> (Outcome, Int)? {
  if @ask() { (:repeated, @kept[at].number) } else { none }
}

fn Model.counting(self, place: Place) -> Kept? {
  @kept.filter(kept => kept.said.place == place).max_by(kept => kept.time)
}

// Returns none if the report is like none of the sender's, or they say that it's new.
fn Model.repeat(edit self, said: Said, time: Time) -> (Outcome, Int)? {
  if @counting(said.place) is some(last)
      and last.from != @from
      and last.said != said
      and last.time < time {
    for at in @own() {
      versions = @kept[at].earlier + [@kept[at].said]
      if @kept[at].said.place == said.place and versions.has(said) { return @resend(at) }
    }
  }

  if @own().first_where(at => @is_last(at) and @kept[at].said == said) is some(at) {
    if @kept[at].time < time { @kept[at].time = time }
    return (:repeated, @kept[at].number)
  }

  for at in @own() {
    is_undone = @is_last(at) or @kept[at].said.place != said.place
    if is_undone and @kept[at].earlier.has(said) { return @resend(at) }
  }

  elsewhere = @own().filter(each => @is_last(each) and @kept[each].said.place != said.place)
  at = try elsewhere.first_where(each => @kept[each].said.has_numbers_of(said))
  if time < @kept[at].time { return @resend(at) }
  if not @ask() { return none }
  @kept[at].time = time
  whole = Said { ..said, note: said.note else @kept[at].said.note }
  result = @correct(at, whole)
  if whole != said { @kept[at].earlier.push(said) }
  result
}

fn Model.report(edit self, said: Said, time: Time, is_late: Bool) -> (Outcome, Int) {
  if @repeat(said, time) is some(result) { return result }
  for at in @own() {
    place = @kept[at].said.place
    versions = @kept[at].earlier + [@kept[at].said]
    is_alike = versions.any(was => was.place == said.place or was.has_numbers_of(said))
    if is_late and place != said.place and is_alike {
      if not @ask() { break }
      renamed = Said { ..said, place }
      return @repeat(renamed, time) else @add(renamed, time, earlier: [said])
    }
  }

  @add(said, time)
}

fn Model.counted(self, since: Moment) -> List<Said> {
  Place.all.filter_map(place => {
    last = try @counting(place)
    if last.time.0 >= since { last.said } else { none }
  })
}

data Fix { number: Bool?, place: Place?, people: People?, water: Water?, note: Need? }
type Act = report(Said) | fix(Fix) | retry(u8)
type Minutes = Int where 0 <= it <= 12

data Step {
  act: Act,
  is_from_other: Bool,
  delay: Minutes?,
  answer: Bool,
  is_loud: Bool,
  answers_in_words: Bool,
}

fn Fix.text(self) -> Text {
  var text = "fix"
  if @number is some(is_second) {
    text += if is_second { " 2" } else { " 1" }
  }

  if @water is some(water) { text += " water {water.name}" }
  if @place is some(place) { text += " place {place.name}" }
  if @people is some(people) { text += " people {people}" }
  text
}

// `focus` is the number of the report that a FIX without one is for.
data Phone { last_sent_at: Moment = Moment.epoch(), focus: Int? = none }

fn Model.fix(edit self, fix: Fix, edit phone: Phone) -> (Outcome, Int)? {
  is_empty = fix.place is none and fix.people is none and fix.water is none and fix.note is none
  if fix.number is some(is_second) and not is_empty {
    phone.focus = if is_second { 2 } else { 1 }
  }

  places = Set.of(@own().map(each => @kept[each].said.place))
  if fix.number is none and places.size > 1 { return none }
  at = @own().first_where(each => @kept[each].number == phone.focus) else {
    phone.focus = none
    return none
  }

  if is_empty { return none }
  was = @kept[at].said
  @correct(at, Said {
    place: fix.place else was.place,
    people: fix.people else was.people,
    water: fix.water else was.water,
    note: fix.note else was.note,
  })
}

// `ends` has the time at which each step was saved.
fn expect_same_reports(desk: Desk, model: Model, ends: Map<Int, Moment>) {
  form = desk.state.form("shelter")
  expect desk.state.reports.size() == model.kept.size
  for kept in model.kept {
    report = desk.state.report(kept.from, kept.number)
    expect show(form, report.values) == kept.said.text() and report.stamp.sent_at == kept.time.0
    expect desk.note(kept.number, kept.from) == kept.wording
    if report.note is some(note) { expect note.noted_at == ends[kept.noted_in] }
  }

  for since in [Moment.epoch(), desk.now - 5m] {
    (found, expected) = (counted(desk.state, "shelter", since), model.counted(since))
    expect found.map(report => show(form, report.values)) == expected.map(said => said.text())
    expect sum(found, "people") == expected.sum(said => Int(said.people))
    expect count_choosing(found, "water", "no") == expected.count(said => said.water == :no)
  }
}

test "reports, corrections, late messages and retries agree with a plain list" (steps: List<Step>) {
  var desk = Desk.taking_notes(), model = Model {}, phones = Map<Text, Phone>()
  var posted = List<(Incoming, Receipt)>(), ends = Map<Int, Moment>()
  for id, step in steps {
    from = if step.is_from_other { "018" } else { "017" }
    edit phone = phones.get_or_insert(from, Phone {})
    sent_at = desk.now - 1m * (step.delay else 0)
    is_late = sent_at < phone.last_sent_at
    note: Need? = match step.act {
      :report(said) => said.note
      :fix(fix) => fix.note
      :retry(_) => none
    }

    wording = note.map(need => need.wording(step.is_loud))
    model = Model { kept: model.kept, from, step: id, wording, answer: step.answer }

    (text, expected): (Text, (Outcome, Int)?) = match step.act {
      :report(said) => (
        "sh {said.place.name} {said.people} 0 {said.water?.name else ""}, {wording else ""}",
        model.report(said, (sent_at, desk.now), is_late),
      )
      :fix(fix) => (
        fix.text() + if wording is some(written) { " note {written}" } else { "" },
        if is_late { none } else { model.fix(fix, edit phone) },
      )
      :retry(which) => {
        (incoming, receipt) = posted.get(which % max(posted.size, 1)) else continue
        expect desk.post(incoming) == receipt
        expect_same_reports(desk, model, ends)
        continue
      }
    }

    incoming = Incoming { via: "modem", from, text, id: "{id}", sent_at }
    var receipt = desk.post(incoming)
    posted.push((incoming, receipt))
    if not is_late { phone.last_sent_at = sent_at }
    for round in 0..model.questions {
      expect receipt.outcome == :asked
      choices = desk.choices(from) else panic("the question has no choices")
      pick = choices.first + if step.answer { 0 } else { 1 }

      // Which shelter a late report is for is a list, and the same word twice may be a resend.
      word = (if step.answer { ["yes", "জি"] } else { ["না", "n"] })[round % 2]
      answer: Text = if step.answers_in_words and choices.topic != :reading {
        word
      } else {
        "{pick}"
      }

      receipt = desk.post(Incoming { via: "modem", from, text: answer })
      phone.last_sent_at = desk.now
    }

    expect receipt.outcome == (expected?.0 else :refused) and receipt.report == expected?.1
    if expected is some((_, number)) {
      phone.focus = if is_late and model.questions == 0 { none } else { number }
    } else if model.own().size > 1 {
      phone.focus = none
    }

    ends[id] = desk.now
    expect_same_reports(desk, model, ends)
  }
}
