// Words the reply to each decision, from the fullest wording to the briefest.
import unicode
import ./checks { Check }
import ./conversations { Choices, Draft }
import ./describing { Describer, Detail }
import ./dialog { Decision, Save }
import ./fitting { Brief, Limit, Wordings }
import ./forms { Field, Form, Problem }
import ./language { Language }
import ./notes
import ./reports { Report }
import ./state { State }

// The replies that fit any limit.
pub table Notice   | english: Brief                              | bengali: Brief {
  saved            | "OK"                                        | "জমা হয়েছে"
  already_received | "Already received."                         | "আগেই পাওয়া গেছে।"
  wrong_numbers    | "Not saved: the numbers don't agree. Send it again." | "জমা হয়নি: সংখ্যা মিলছে না। আবার পাঠান।"
  unclear          | "Not saved: unclear. Send it again with the shelter's code and labels." | "জমা হয়নি: অস্পষ্ট। কেন্দ্রের কোড ও ঘরের নামসহ আবার পাঠান।"
  unknown_shelter  | "Not saved: unknown shelter. Send it again with its code." | "জমা হয়নি: কেন্দ্র পাওয়া যায়নি। কোডসহ আবার পাঠান।"
  unexpected       | "Not saved: not understood. Send it again with labels." | "জমা হয়নি: বোঝা যায়নি। ঘরের নামসহ আবার পাঠান।"
  long_note        | "Not saved: the note is too long. Send it again with a shorter note." | "জমা হয়নি: মন্তব্য বেশি লম্বা। ছোট করে আবার পাঠান।"
  unknown_keyword  | "Not saved. Begin with the form's keyword." | "জমা হয়নি। শুরুতে ফর্মের নাম লিখুন।"
  unknown_report   | "Not changed. Send FIX, the report's number, a label and its value." | "বদলায়নি। লিখুন: সংশোধন, রিপোর্ট নম্বর, ঘরের নাম ও মান।"
  bad_correction   | "Not changed: not understood. Send FIX, a label and its value." | "বদলায়নি: বোঝা যায়নি। লিখুন: সংশোধন, ঘরের নাম ও মান।"
  late             | "Came late, not used. Send a whole report, or FIX with its number." | "দেরির বার্তা নেওয়া হয়নি। পুরো রিপোর্ট বা নম্বরসহ সংশোধন পাঠান।"
}

pub fn Notice.after(self, take preferred: List<Text>, language: Language) -> Wordings {
  Wordings { preferred, last_resort: if language == :bengali { @bengali } else { @english } }
}

pub data Writer { state: read State, to: Str, language: Language, limit: Limit }

pub fn Writer.word(self, decision: Decision) -> Wordings {
  (preferred, notice): (List<Text>, Notice) = match decision {
    :save(save) => (@confirmation(save), :saved)
    :mend(draft, problem) => (@question(draft, problem), :wrong_numbers)
    :choose(choices) => (@choices(choices), :unclear)
    :unreadable(:too_many_readings | :too_many_wordy_readings) => ([], :unclear)
    :unreadable(:unknown_shelter(word)) => ([@no_shelter_like(word)], :unknown_shelter)
    :unreadable(:unexpected(word)) => ([@did_not_expect(word)], :unexpected)
    :unreadable(:long_note) | :long_note(_) => ([], :long_note)
    :unknown_keyword => (@keywords(), :unknown_keyword)
    :bad_correction(:nothing) => ([], :unknown_report)
    :bad_correction(_) => ([], :bad_correction)
    :late(_) => ([@came_late()], :late)
  }

  notice.after(preferred, @language)
}

fn Writer.say(self, english: Str, bengali: Str) -> Text {
  if @language == :bengali { bengali } else { english }
}

fn Writer.describer(self, detail: Detail) -> Describer {
  Describer { state: @state, language: @language, detail }
}

fn Writer.in_each_detail(self, write: fn(Describer) -> Text) -> List<Text> {
  Detail.all.map(detail => write(@describer(detail)))
}

fn Writer.tag(self, report_number: Int) -> Text { "#{@language.digits(report_number)}" }

fn Writer.confirmation(self, save: Save) -> List<Text> {
  Report { form, shelter, values, .. } = save.report
  var status = match save.kind {
    :new => @say("OK", "জমা হয়েছে")
    :resend => @say("Already have", "আগেই জমা আছে")
    :correction => @say("Fixed", "সংশোধন হয়েছে")
  }

  status += " {@tag(save.number)}"
  if not reports.counts(@state.reports, @to, save.number, save.report) {
    status += @say(", but a newer report counts:", ", তবে আরও নতুন রিপোর্ট গণ্য হবে:")
  }

  plain = @in_each_detail(it => "{status} {it.summary(form, values)}")
    + @in_each_detail(it => "{status} {it.shelter(shelter)}")
  note = save.report.note?.text else return plain

  // The note only gets the room that's left, and gives up its label before any of its words.
  labeled = @describer(:full).before_note(form) + note
  plain.flat_map(start => [
    start + labeled,
    start + notes.excerpt(": ", note, @limit - start.utf16_size()),
  ])
}

// Every wording says what to reply, so the reason or the status gives way before that does.
fn Writer.question(self, draft: Draft, problem: Problem) -> List<Text> {
  form = @state.form(draft.form)
  (reason, requests): (Text, List<Text>) = match problem {
    :missing(name) =>
      (@say("Missing {@label(form, name)}.", "{@label(form, name)} বাকি।"), @requests(form, name))
    :not_allowed(name) =>
      (@say("Wrong {@label(form, name)}.", "{@label(form, name)} ভুল।"), @requests(form, name))
    :broken(check) => (
      @say("Need {@check(form, check)}.", "{@check(form, check)} হতে হবে।"),
      [
        @say("Reply with a label and its right number", "ঘরের নাম ও সঠিক সংখ্যা লিখুন"),
        @say("Reply: label, right number", "লিখুন: ঘর, সঠিক সংখ্যা"),
      ],
    )
  }

  in_full = @in_each_detail(it => {
    summary = it.summary(draft.form, draft.values)
    "{@say("Not saved yet: {summary}.", "এখনও জমা হয়নি: {summary}।")} {reason} {requests[0]}"
  })

  not_saved = @say("Not saved.", "জমা হয়নি।")
  briefer: List<Text> = if problem is :broken(_) {
    ["{not_saved} {reason} {requests[1]}", "{reason} {requests[1]}"]
  } else {
    requests.map(request => "{not_saved} {request}")
  }

  in_full + ["{not_saved} {reason} {requests[0]}"] + briefer
}

fn field_of(form: Form, name: Str) -> read Field {
  form.field(name) else panic("a problem names one of the form's fields")
}

fn Writer.label(self, form: Form, name: Str) -> Text {
  @language.pick(field_of(form, name).labels())
}

// Returns the ways to ask for a field, from the fullest to the briefest.
fn Writer.requests(self, form: Form, name: Str) -> List<Text> {
  field = field_of(form, name)
  expected: List<Text> = match field.kind {
    :shelter => [@say("name or code", "নাম বা কোড")]
    :number => [
      "{@language.digits(field.lowest())} {@say("to", "থেকে")} {@language.digits(field.highest())}",
    ]
    :choice => shortened(field.options.map(option => @language.pick(option.words())))
    :note => [@say("then your words", "তারপর আপনার কথা")]
  }

  expected.map(each => "{@say("Reply", "লিখুন")}: {@label(form, name)} ({each})")
}

// Lists all of the options, and then one fewer each time, down to the first alone.
fn shortened(options: [Text]) -> List<Text> {
  var lists: List<Text> = [options.join("/")]
  for count in reverse 1..options.size { lists.push("{options[..count].join("/")}/...") }
  lists
}

fn Writer.check(self, form: Form, check: Check) -> Text {
  check.write(term => match term {
    :field(name) => @label(form, name)
    :constant(amount) => @language.digits(amount)
  })
}

fn Writer.choices(self, choices: Choices) -> List<Text> {
  match choices.topic {
    :reading => @menu(choices, (it, draft) => it.difference(draft, choices.drafts))
    :doubtful_number => @menu(choices, (it, draft) => it.summary(draft.form, draft.values))
    :is_resend_of(number) => @yes_or_no(choices.first, @is_resend_of(number))
    :is_correction_of(number) => @yes_or_no(choices.first, @is_correction_of(number))
    :were_others_wrong(code) => @yes_or_no(choices.first, @were_others_wrong(code))
  }
}

// Either every choice is shown, or none is.
fn Writer.menu(self, choices: Choices, show: fn(Describer, Draft) -> Text) -> List<Text> {
  heading = @say(
    "Not saved yet. Reply with the number of what you meant:",
    "এখনও জমা হয়নি। সঠিকটির নম্বর লিখুন:",
  )
  drafts = choices.drafts
  shows_notes =
    choices.topic == :doubtful_number or drafts.any(draft => draft.note != drafts[0].note)
  var menus = List<Menu>()
  for detail in Detail.all {
    it = @describer(detail)
    var lines = List<Line>()
    for at, draft in drafts {
      var line = Line { start: "\n{@language.digits(choices.first + at)}) {show(it, draft)}" }
      if shows_notes and draft.note is some(note) {
        line.lead = it.before_note(draft.form)
        line.note = unicode.words(note).list().join(" ")
      }

      lines.push(line)
    }

    menus += [Menu { heading, lines }, Menu { heading: @say("Which?", "কোনটি?"), lines }]
  }

  if not shows_notes { return menus.map(menu => menu.text(@limit, least: 0)) }

  // The long heading gives way to whole notes, and any detail to how they begin.
  to_number = menus[0].lines.map(line => notes.words_to_number(line.note)).max() else 0
  menus[..2].map(menu => menu.text(@limit, least: Int.max_value()))
    + [max(to_number, 2), 2, 1, 0].flat_map(least => menus.map(menu => menu.text(@limit, least)))
}

data Line { start: Text, lead: Text = "", note: Text = "" }
data Menu { heading: Text, lines: List<Line> }

// The notes share the room that's left, but each has at least `least` words.
fn Menu.text(self, limit: Limit, least: Int) -> Text {
  room = limit - @heading.utf16_size() - @lines.sum(line => line.start.utf16_size())
  share = max(room, 0) / @lines.size
  @heading
    + @lines.map(line => line.start + notes.excerpt(line.lead, line.note, share, least)).join("")
}

fn Writer.yes_or_no(self, first: Int, questions: [Text]) -> List<Text> {
  (yes, no) = (@language.digits(first), @language.digits(first + 1))
  how = @say("Reply {yes} for yes, {no} for no.", "হ্যাঁ হলে {yes}, না হলে {no} লিখুন।")
  questions.map(question => "{question} {how}")
}

fn Writer.is_resend_of(self, number: Int) -> List<Text> {
  (tag, report) = (@tag(number), @state.report(@to, number))
  in_full = @in_each_detail(it => {
    now = it.summary(report.form, report.values)
    @say(
      "Is this a resend of {tag}, which is now {now}?",
      "{tag} এখন: {now}। এটাই কি আবার পাঠিয়েছেন?",
    )
  })

  in_full + [@say("Is this a resend of {tag}?", "{tag} কি আবার পাঠিয়েছেন?")]
}

fn Writer.is_correction_of(self, number: Int) -> List<Text> {
  tag = @tag(number)
  in_full = @in_each_detail(it => {
    shelter = it.shelter(@state.report(@to, number).shelter)
    @say(
      "{tag} has the same numbers for {shelter}. Was that the wrong shelter?",
      "{tag}-এ {shelter}-এর সংখ্যা একই। ওই কেন্দ্রের নাম কি ভুল ছিল?",
    )
  })

  in_full + [@say("Was {tag} for the wrong shelter?", "{tag}-এ কেন্দ্র কি ভুল ছিল?")]
}

fn Writer.were_others_wrong(self, code: Str) -> List<Text> {
  in_full = @in_each_detail(
    it => @say(
      "Were your other reports for {it.shelter(code)} also for the wrong shelter?",
      "{it.shelter(code)}-এর জন্য আপনার অন্য রিপোর্টেও কি কেন্দ্র ভুল ছিল?",
    )
  )

  in_full + [@say("Move your other {code} reports too?", "{code}-এর অন্যগুলোও সরাব?")]
}

fn Writer.no_shelter_like(self, word: Str) -> Text {
  @say(
    "Not saved: no shelter like \"{word}\". Send it again with its code.",
    "জমা হয়নি: \"{word}\" নামে কেন্দ্র নেই। কোডসহ আবার পাঠান।",
  )
}

fn Writer.did_not_expect(self, word: Str) -> Text {
  @say(
    "Not saved: didn't expect \"{word}\". Send it again with labels.",
    "জমা হয়নি: \"{word}\" বোঝা যায়নি। ঘরের নামসহ আবার পাঠান।",
  )
}

// It mustn't ask for the same message again, which would now be about something else.
fn Writer.came_late(self) -> Text {
  @say(
    "A message came late and wasn't used. If it's still true, send the whole report, or FIX with the report's number.",
    "একটি বার্তা দেরিতে আসায় নেওয়া হয়নি। দরকার হলে পুরো রিপোর্ট, বা রিপোর্ট নম্বরসহ সংশোধন পাঠান।",
  )
}

// A few keywords are a reminder, but a long list of them isn't.
fn Writer.keywords(self) -> List<Text> {
  if @state.forms.size() is not 1..=10 { return [] }
  all = @state.forms.all().keys().map(keyword => @describer(:full).keyword(keyword)).join(", ")
  [@say("Not saved. Begin with a keyword: {all}", "জমা হয়নি। শুরুতে ফর্মের নাম লিখুন: {all}")]
}
