// What's remembered about each phone from one message to the next.
part older_drafts

import server/store
import ./language { Language }
import ./notes { Wording }
import ./reports { Reports, Stamp }
import ./timing { Sendings, Timing }
import ./values { Values }

// A report or a correction that isn't saved yet. A correction has all of its report's values, with
// the changes made.
pub data Draft {
  form: Text,
  values: Values,
  timing: Timing,
  intent: Intent = :report,
  asked: Text? = none,  // the field that the last question was about, since its form may change
  may_be_renamed: Bool = false,  // It came late, and its sender hasn't confirmed the shelter since.
  note: Wording? = none,  // unless it has none, or leaves a saved report's as it is
}

// A copy that has no figure begins again, and drops any that the other's answers gave.
pub fn Draft.as_copy_of(take self, other: Draft) -> Draft {
  timing = if values.has_figure(@values) and values.has_figure(other.values) {
    @timing.with_figure_of(other.timing)
  } else {
    @timing.with_copies_of(other.timing)
  }

  Draft { ..self, timing }
}

pub type Intent =
  | report
  | new_report   // The sender has said that it isn't an earlier one again.
  | resend(Int)  // of the sender's report with this number
  | correction(Int)
  // a correction of the shelter, once the sender has been asked
  | move(number: Int, takes_others: Bool)
  | renamed(Text)      // a late report that named this shelter, and was meant for another
  | new_renamed(Text)  // the same, once the sender has said that it isn't an earlier one again

pub fn Intent.as_new(self) -> Intent {
  if self is :renamed(written) { :new_renamed(written) } else { :new_report }
}

// The volunteer picks a draft by its number. They're numbered from `first`.
pub data Choices {
  topic: Topic,
  first: Int,
  drafts: List<Draft>,
  is_replacement: Bool? = none,  // of a question that hadn't been answered
}

// Makes the choices as they'd be offered if no question were open.
pub fn Choices.new(topic: Topic, drafts: [Draft]) -> Choices {
  Choices { topic, first: 1, drafts: copy drafts, is_replacement: false }
}

// A yes or a no doesn't show which question it's for. Choices that an older release saved don't say
// whether they replaced any, and only their numbers show that they may have.
pub fn Choices.takes_words(self) -> Bool { not (@is_replacement else (@first > 1)) }

// A report that's said to be new is as new as its latest copy, whatever has been reported since.
pub fn Choices.once_picked(self, draft: Draft) -> Draft {
  if @topic is :is_resend_of(_) {
    Draft { ..draft, timing: draft.timing.begun_anew() }
  } else {
    draft
  }
}

// Whether they ask just the same, of any copy of the message.
pub fn Choices.are_about(self, topic: Topic, drafts: [Draft]) -> Bool {
  claim if result {
    @topic == topic and @drafts.size == drafts.size and every at in 0..drafts.size {
      @drafts[at].values == drafts[at].values and @drafts[at].intent == drafts[at].intent
    }
  }

  @topic == topic and @drafts.map(meaning_of) == drafts.map(meaning_of)
}

fn meaning_of(draft: Draft) -> (Text, Values, Wording?, Intent) {
  (draft.form, draft.values, draft.note, draft.intent)
}

// The last three are questions about a report, whose two drafts are for yes and for no.
pub type Topic =
  | reading
  | doubtful_number
  | is_resend_of(Int)
  | is_correction_of(Int)
  | were_others_wrong(Text)

// What a message without a keyword is about.
pub type Focus =
  | nothing
  | report(Int)   // It has been saved, and can be corrected.
  | draft(Draft)  // The volunteer has been asked to mend it.
  | choices(Choices)

pub data Conversation {
  focus: Focus = :nothing,
  last_words: Text = "",  // of the last message, to recognize one that repeats it
  last_sent_at: Moment? = none,
  language: Language = :english,  // of the last message that had letters
}

pub type Conversations = store.Table<Text, Conversation>  // by phone

// Returns the conversation with a phone, as this release would have saved it.
pub fn with_phone(all: Conversations, reports: Reports, from: Str) -> Conversation {
  var conversation = all.get(from) else Conversation {}
  conversation.focus = (take conversation.focus).with_fixes_marked(reports, from)
  conversation
}
