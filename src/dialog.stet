// Decides what a message means, and what to do about it. Nothing here changes the State. Each of
// the jobs that `Turn.decide` hands out has a part to itself.
part dialog/drafting, dialog/questions, dialog/copies, dialog/saving, dialog/focus, dialog/promises

import ./answers
import ./choosing { Candidate }
import ./conversations { Choices, Conversation, Draft, Focus, Intent, Topic }
import ./forms { Form, Problem }
import ./messages { Incoming }
import ./notes { Note, Wording }
import ./ranking { Shortlist }
import ./readings { LabelsAfter, Reading, Unreadable }
import ./repeats
import ./reports { Filed, Report, Stamp }
import ./state { State }
import ./timing { Timing }
import ./values { Values }
import ./words { Word }

pub type Decision =
  | save(Save)
  | mend(Draft, Problem)
  | choose(Choices)
  | unreadable(Unreadable)
  | unknown_keyword
  | late(Focus)            // with the focus that it leaves
  | bad_correction(Focus)  // with what it was meant to correct, if that's known
  | long_note(Focus)       // with the focus that it leaves

pub type SaveKind = new | resend | correction

pub data Save {
  kind: SaveKind,
  number: Int,
  report: Report,
  moved: List<(Int, Report)> = [],  // the sender's other reports that go to the same shelter
}

// One message, and all that its meaning depends on.
pub data Turn {
  state: read State,
  from: Text,
  conversation: Conversation,
  stamp: Stamp,
  now: Moment,
  text: Text,
  words: List<Word>,
}

pub fn Turn.new(state: State, incoming: Incoming, now: Moment) -> Turn {
  // However wrong a gateway's clock is, no message is dated over a year before its arrival.
  claim now - 365 * 24h <= result.stamp.sent_at

  // A time within that year is believed, and any other is taken as now.
  claim if incoming.sent_at is some(given) {
    result.stamp.sent_at == if now - 365 * 24h <= given <= now { given } else { now }
  }

  conversation = conversations.with_phone(state.conversations, state.reports, incoming.from)
  sent_at = time_sent(incoming, conversation, now)
  stamp = Stamp { sent_at, message: state.messages.size() + 1 }
  Incoming { from, text, .. } = incoming
  Turn { state, from, conversation, stamp, now, text, words: words.split(text) }
}

const longest_delay = 365 * 24h

// A time in the future would keep every later report from counting, and one from a clock that has
// been reset would keep this one from counting, so both are taken as now. Without a time, a message
// is never late, even if the clock has been set back.
fn time_sent(incoming: Incoming, conversation: Conversation, now: Moment) -> Moment {
  if incoming.sent_at is some(given) {
    if now - given > longest_delay { now } else { min(given, now) }
  } else {
    max(now, conversation.last_sent_at else now)
  }
}

// Whether a later message from the same phone has overtaken this one.
pub fn Turn.is_late(self) -> Bool {
  @conversation.last_sent_at is some(last) and @stamp.sent_at < last
}

// Whether it has the same words as the phone's message before, which the network may have sent
// twice.
fn Turn.repeats_last(self) -> Bool { @gist() == @conversation.last_words }

// Writes out the message so as to compare it with the next. Where a note may go without its label,
// a comma before any word, or a space after a number, can change how it's read.
pub fn Turn.gist(self) -> Text { @gist_of(@words) }

fn Turn.gist_of(self, said: [Word]) -> Text {
  takes_note = @named_form() is some((_, form)) and form.note_field() is not none
  words.join(said, keeps_all_marks: takes_note)
}

// Returns the form whose keyword the message begins with.
fn Turn.named_form(self) -> (Text, Form)? {
  @state.forms.find(it => it.keyword, (try @words.first()).text)
}

pub fn Turn.decide(self) -> Decision {
  claim @is_sound(result) and @spares_others(result)
  claim if @candidates() returns found and (choosing.has_tie(found) or choosing.has_doubt(found)) {
    result is :choose(_)
  }

  claim every draft: Draft {
    if @clearly_means(draft) and @is_valid(draft) { @carries_out(draft, result) }
  }

  claim every number: Int, name: Text {
    if @corrects_without(number, name) { @decision_keeps(result, number, name) }
  }

  claim if @is_unaimed_fix() and not @is_late() {
    if @conversation.focus is :choices(open) {
      result is :choose(again) and identical(again, open)
    } else {
      result is :bad_correction(:nothing)
    }
  }

  claim if @conversation.focus is :choices(open) {
    every at: Int {
      if @picks(open, at) { @settles(open, at, result) }
    }
  }

  claim if @conversation.focus is :choices(open) and @is_yes_or_no() and @would_be_guess(open) {
    result is :choose(again) | :late(:choices(again)) and identical(again, open)
  }

  claim @marks_replacement(result)
  claim if @conversation.focus is :choices(open) and @says_new(open) and result is :save(save) {
    save.kind == :new and is_after_copies(save.report.stamp, open.drafts[1])
  }

  claim every floor: Stamp {
    if @has_no_figure_before(floor) { @dates_none_before(result, floor) }
  }

  // This keeps a repeated yes or no from answering the question that it led to.
  if @conversation.focus is :choices(open) and @repeats_last() and not @is_late() {
    return :choose(@choices_for_repeat(open))
  }

  candidates = @candidates() catch Unreadable(why) {
    if why is :long_note { return :long_note(@focus_after_long_note()) }
    return if @fix() is some(fix) {
      :bad_correction(@focus_after_refused(fix))
    } else {
      :unreadable(why)
    }
  }

  if not candidates.is_empty() { return @weigh(candidates) }
  if @is_late() { return :late(@focus_after_late()) }
  fix = @fix() else return @follow_up() else :unknown_keyword
  if fix.focus is :choices(choices) {
    :choose(choices)
  } else {
    :bad_correction(@focus_after_refused(fix))
  }
}
