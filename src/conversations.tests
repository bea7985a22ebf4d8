// Questions that an older release left open.
import ./desks { Desk }

fn at(message: Int) -> Stamp { Stamp { sent_at: Moment.from_seconds(message), message } }

test "an older release's draft keeps the two times that it may get" {
  (resent, first_figure, first, last): (Stamp?, Stamp?, Int, Int) = each(
    (none, none, 2, 2),
    (some(at(4)), none, 2, 4),
    (none, some(at(3)), 3, 3),
    (some(at(4)), some(at(3)), 3, 4),
    (some(at(3)), some(at(4)), 4, 4),
    (some(at(2)), some(at(1)), 2, 2),  // It was said to be new, which moved its `stamp` on.
  )
  older = DraftV1 { form: "shelter", values: Values(), stamp: at(2), resent, first_figure }
  timing = Draft.upgrade(older).timing
  expect (timing.first_time(), timing.last_time()) == (at(first), at(last))
  expect timing.first_copy() == at(2)
}

// Returns what's read back from an older release that recorded just the draft's first time.
fn as_older(draft: Draft) -> Draft {
  Draft { form, values, timing, intent, asked, may_be_renamed, note } = draft
  stamp = timing.first_time()
  Draft.upgrade(DraftV1 { form, values, stamp, intent, asked, may_be_renamed, note })
}

test "an older release's FIX is still told from a whole report that corrects the shelter" {
  var desk = Desk()
  for text in ["sh b1 100 10", "sh b1 200 30"] { _ = desk.send(text) }
  (texts, is_fix) = each(("fix place b2", true), ("fix p 6000", true), ("sh b2 200 30; yes", false))
  for text in texts.split(';') { _ = desk.send(text) }

  focus: Focus = match desk.state.conversations.get("017")?.focus {
    some(:draft(draft)) => :draft(as_older(draft))
    some(:choices(choices)) => :choices(Choices { ..choices, drafts: choices.drafts.map(as_older) })
    else => panic("a question is open")
  }

  desk.state.conversations.put("017", Conversation { focus })
  drafts: List<Draft> = match with_phone(
    desk.state.conversations,
    desk.state.reports,
    "017",
  ).focus {
    :draft(draft) => [draft]
    :choices(choices) => choices.drafts
    else => panic("it's still open")
  }

  expect drafts.all(draft => (draft.timing is :of_fix(_)) == is_fix)
}
