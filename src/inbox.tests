// What comes of any message: its receipt, its retries, and the reports that it may save.
import sim
import ./desks { Desk }
import ./totals

test "a report is saved and read back" {
  var desk = Desk()
  expect desk.send("SH,,kukrii ১২০;30 y")
    == "OK #1 SHELTER Char Kukri (B1), people 120, children 30, water yes"
  expect desk.send("shelter c5 p9 b2") == "OK #2 SHELTER Monpura (B2), people 9, children 5"
  expect desk.send("shelter b2 7 1", from: "018").starts_with("OK #1")
}

test "a message that can't be saved is told why" {
  var desk = Desk()
  expect desk.send(each("", "hello")) == "Not saved. Begin with a keyword: SHELTER"
  expect desk.send("sh dhaka 1 1")
    == `Not saved: no shelter like "dhaka". Send it again with its code.`
  expect desk.send("sh b1 1 kids 1")
    == `Not saved: didn't expect "kids". Send it again with labels.`
  expect desk.state.reports.size() == 0 and desk.state.messages.size() == 3
}

test "a report that's incomplete, wrong or ambiguous isn't saved" {
  var desk = Desk()
  expect desk.send(each("sh b1 120", "sh b1 5001 1", "sh b1 10 11", "sh rakpur 10 1"))
    .starts_with("Not saved")
  expect desk.state.reports.size() == 0
}

test "a message that's posted again gets its first reply, if that still fits" {
  var desk = Desk()
  first = Incoming { via: "modem", from: "017", id: "7", text: "sh b1 120" }
  receipt = receive(edit desk.state, first, desk.now, 160)
  _ = desk.send("30")
  expect receive(edit desk.state, first, desk.now, 160) == receipt
  expect receive(edit desk.state, first, desk.now, 70).reply == "Already received."
  expect desk.state.messages.size() == 2

  reused_id = Incoming { ..first, text: "fix p 130" }
  expect receive(edit desk.state, reused_id, desk.now, 160).outcome == :corrected
}

const openings: List<Text> = [
  "sh b1", "sh rakpur", "sh hatiya", "আশ্রয় মনপুরা", "sh", "fix", "fix 1", "fix place", "", "",
]

const pieces: List<Text> = ["1", "2", "৩", "200", "6000", "p", "c", "yes", "b2", "rakpur", "huh"]

// Drawn apart from the text, so that most messages make some sense.
data Post { opening: u8, pieces: [u8; 3], piece_count: u8, is_from_other: Bool, is_late: Bool }

fn Post.text(self) -> Text {
  var text = openings[@opening % openings.size]
  for piece in @pieces[..@piece_count % 4] {
    text += sim.one_of([" ", " ", ",", "."]) + pieces[piece % pieces.size]
  }

  text
}

test "whatever is sent, only sound reports are saved, and a saved one is confirmed" (
  posts: List<Post>,
) {
  var desk = Desk()
  for post in posts {
    desk.now += 1m
    from = if post.is_from_other { "018" } else { "017" }
    sent_at = if post.is_late { desk.now - 3m } else { desk.now }
    receipt = receive(
      edit desk.state,
      Incoming { via: "modem", from, text: post.text(), sent_at },
      desk.now,
      70,
    )
    expect (receipt.report is none) == (receipt.outcome is :asked | :refused)
    if receipt.report is some(number) {
      expect receipt.reply.contains(desk.state.report(from, number).shelter)
    }
  }

  for report in desk.state.reports.all().values() {
    (people, children) = (totals.sum([report], "people"), totals.sum([report], "children"))
    expect report.values.has("people")
      and report.values.has("children")
      and children <= people <= 5000
    expect report.values.get("place") == Value.shelter(report.shelter)
  }
}
