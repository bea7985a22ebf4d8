// Whether anyone is counted twice, judged from where the volunteers really are.
import ./desks { Desk }
import ./forms { Field }
import ./inbox { Receipt }
import ./messages { Incoming, Outcome }
import ./totals
import ./values { Amount }

type People = Int where 1 <= it <= 3

// An update may leave out the children, or look like a decimal, and then needs a question.
type Style = clear | incomplete | doubtful

// A volunteer has two names for their shelter, and may think better of either.
type Writing =
  | update(People, Style)  // a new report, under the name that counts now
  | restate                // the numbers that count now, under the other name
  | fix_people(People)
  | fix_place

type Event =
  | send(Writing)
  | delay(Writing, List<Writing>)  // The others are sent after it, and overtake it.
  | duplicate(u8)                  // The network delivers an earlier message again.
  | retry(u8)                      // The gateway posts an earlier message again.

data Count { shelter: Text, people: Int }

// `count` is what the volunteer wants counted.
data Letter { incoming: Incoming, writing: Writing, count: Count }

type Volunteer { phone: Text, names: List<Text>, posted: List<(Incoming, Receipt)> = [] }

// Their shelter has to be counted under exactly one of its names.
fn Volunteer.report(self, desk: Desk) -> Filed {
  found = @names.filter_map(code => reports.current(desk.state.reports, "shelter", code))
  expect found.size == 1
  found[0]
}

fn Volunteer.count(self, desk: Desk) -> Count {
  report = @report(desk).report
  Count { shelter: report.shelter, people: totals.sum([report], "people") }
}

fn Volunteer.dated(self, edit desk: Desk, text: Str) -> Incoming {
  desk.now += 1m
  Incoming { via: "modem", from: @phone, text, id: "{desk.now}", sent_at: desk.now }
}

fn Volunteer.write(self, edit desk: Desk, writing: Writing) -> Letter {
  (number, now) = (@report(desk).number, @count(desk))
  other = if now.shelter == @names[0] { @names[1] } else { @names[0] }
  (text, count): (Text, Count) = match writing {
    :update(people, style) => {
      children = match style {
        :clear => " 1"
        :incomplete => ""
        :doubtful => ".1"
      }

      ("sh {now.shelter} {people}{children}", Count { ..now, people })
    }
    :restate => ("sh {other} {now.people} 1", Count { ..now, shelter: other })
    :fix_people(people) => ("fix {number} people {people}", Count { ..now, people })
    :fix_place => ("fix {number} place {other}", Count { ..now, shelter: other })
  }

  Letter { incoming: @dated(edit desk, text), writing, count }
}

// The volunteer is at one shelter throughout, so the true answer to a question is the first, except
// that an update that's arriving for the first time isn't a resend.
fn Volunteer.deliver(
  edit self,
  edit desk: Desk,
  incoming: Incoming,
  is_news: Bool = false,
) -> Outcome {
  var receipt = desk.post(incoming)
  @posted.push((incoming, receipt))
  for _ in 0..5 {
    if receipt.outcome != :asked { break }
    answer = if desk.choices(@phone) is some(choices) {
      "{choices.first + if is_news and choices.topic is :is_resend_of(_) { 1 } else { 0 }}"
    } else {
      "children 1"
    }

    receipt = desk.post(@dated(edit desk, answer))
  }

  expect receipt.outcome != :asked
  receipt.outcome
}

fn Volunteer.send(edit self, edit desk: Desk, writing: Writing) {
  (before, letter) = (@count(desk), @write(edit desk, writing))
  outcome = @deliver(edit desk, letter.incoming, is_news: writing is :update(_, _))
  expect outcome != :refused
  is_called_resend = writing is :restate and outcome == :repeated
  expect @count(desk) == if is_called_resend { before } else { letter.count }
}

// An old message changes the count only if it's a whole report that isn't called a resend, and was
// sent after the one that counts.
fn Volunteer.deliver_late(
  edit self,
  edit desk: Desk,
  incoming: Incoming,
  is_news: Bool = false,
) -> Outcome {
  (before, as_of) = (@count(desk), @report(desk).report.stamp.sent_at)
  outcome = @deliver(edit desk, incoming, is_news)
  is_newer = incoming.sent_at is some(sent_at) and sent_at > as_of
  said = incoming.text.replace(".", " ")
  if said.words().list() is ["sh", _, people, ..] and is_newer and outcome != :repeated {
    expect @count(desk).people == people.to_int()
  } else {
    expect @count(desk) == before
  }

  outcome
}

fn Volunteer.act(edit self, edit desk: Desk, event: Event) {
  match event {
    :send(writing) => @send(edit desk, writing)
    :delay(writing, others) => {
      if others.is_empty() { return @send(edit desk, writing) }
      letter = @write(edit desk, writing)
      for other in others.first_items(3) { @send(edit desk, other) }

      outcome = @deliver_late(edit desk, letter.incoming, is_news: writing is :update(_, _))
      expect (outcome == :refused) == (writing is :fix_people(_) | :fix_place)
    }
    :duplicate(which) => {
      (incoming, _) = @posted[which % @posted.size]
      _ = @deliver_late(edit desk, Incoming { ..incoming, id: "{desk.now} again" })
    }
    :retry(which) => {
      (before, (incoming, receipt)) = (@count(desk), @posted[which % @posted.size])
      expect desk.post(incoming) == receipt and @count(desk) == before
    }
  }
}

test "whatever the network does, two shelters' people are counted once, with the right numbers" (
  events: List<(Bool, Event)>,
) {
  var desk = Desk()
  var volunteers = [
    Volunteer { phone: "017", names: ["B1", "B2"] },
    Volunteer { phone: "018", names: ["B3", "B4"] },
  ]
  for edit volunteer in volunteers {
    _ = volunteer.deliver(edit desk, volunteer.dated(edit desk, "sh {volunteer.names[0]} 1 1"))
  }

  for (is_second, event) in events {
    (acting, other) = if is_second { (1, 0) } else { (0, 1) }
    others = volunteers[other].count(desk)
    volunteers[acting].act(edit desk, event)

    counted = totals.counted(desk.state, "shelter", since: none)
    expect volunteers[other].count(desk) == others
    expect totals.sum(counted, "people") == volunteers[acting].count(desk).people + others.people
    expect totals.sum(counted, "children") == 2
  }
}

type Water = yes | no

// Any of these may be left out of a report.
data Figures { men: Amount?, women: Amount?, water: Water? }

fn Figures.text(self) -> Text {
  var text = ""
  if @men is some(men) { text += " men {men}" }
  if @women is some(women) { text += " women {women}" }
  if @water is some(water) { text += " water {water.name}" }
  text
}

fn desk_for_figures() -> Desk {
  var desk = Desk()
  place = Field { name: "place", kind: :shelter }
  numbers = ["men", "women"].map(name => Field { name, kind: :number, is_required: false })
  water = desk.state.form("shelter").fields[3]
  desk.redefine([place] + numbers + [water])
  desk
}

fn any_figures() -> Figures {
  Figures { men: each(none, 0, 1), women: each(none, 0, 1), water: each(none, Water.yes, Water.no) }
}

fn may_be_same_people(a: Figures, b: Figures) -> Bool {
  in_both = [(a.men, b.men), (a.women, b.women)].filter(((x, y)) => x is not none and y is not none)
  in_both.all(((x, y)) => x == y) and in_both.any(((x, _)) => x != 0)
}

test "whatever else two reports give or leave out, the same people aren't counted under two names" {
  var desk = desk_for_figures(), alone = desk_for_figures()
  (wrong, right) = (any_figures(), any_figures())
  _ = desk.send("sh b1{wrong.text()}")
  reply = desk.send("sh b2{right.text()}")
  if may_be_same_people(wrong, right) {
    expect reply.contains("Was that the wrong shelter?") and desk.send("1").starts_with("Fixed #1")
    _ = alone.send("sh b2{right.text()}")
    expect desk.counted() == alone.counted()
  } else {
    expect reply.starts_with("OK #2")
  }
}

test "the same people aren't counted twice if the report with the wrong name comes late" {
  var desk = desk_for_figures()
  (wrong, right) = (any_figures(), any_figures())
  _ = desk.send("sh b2{right.text()}")
  if each(false, true) { _ = desk.send("sh b2 men 7 women 7") }
  counted = desk.counted()

  reply = desk.send("sh b1{wrong.text()}", sent_at: desk.now - 1h)
  expect reply.starts_with("OK") != may_be_same_people(wrong, right)
  if desk.choices("017") is not none {
    _ = desk.send("1")
    expect desk.choices("017") is none and desk.counted() == counted
  }
}

type Place = b1 | b2 | b3

type Step =
  | update(People)  // a whole report, under the name that the last confirmation had
  | restate(Place)  // the numbers of the last confirmation, under another name
  | fix_people(People)
  | fix_place(Place)
  | resend(u8)  // any earlier message but an answer

// The volunteer is at one shelter throughout, so the true answer to every question is yes.
test "however one shelter's report is resent or corrected, its people are counted once" (
  steps: List<Step>,
) {
  var desk = Desk(), sent: List<Text> = ["sh b1 1 0"]
  _ = desk.send(sent[0])
  for step in steps {
    [current] = totals.counted(desk.state, "shelter", since: none) else panic("not counted once")
    text = match step {
      :update(people) => "sh {current.shelter} {people} 0"
      :restate(place) => "sh {place.name} {totals.sum([current], "people")} 0"
      :fix_people(people) => "fix people {people}"
      :fix_place(place) => "fix place {place.name}"
      :resend(which) => sent[which % sent.size]
    }

    sent.push(text)
    var reply = desk.send(text)
    while desk.state.conversations.get("017")?.focus is some(:choices(choices)) {
      reply = desk.send("{choices.first}")
    }

    expect not reply.starts_with("Not")
    expect totals.counted(desk.state, "shelter", since: none).size == 1
  }
}
