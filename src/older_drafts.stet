// Brings the drafts that older releases saved up to date.
part of conversations

// `stamp` is a report's first copy, or for a FIX the time of the report that it corrects. `resent`
// is the last copy, if there were several.
data DraftV1 {
  form: Text,
  values: Values,
  stamp: Stamp,
  intent: Intent = :report,
  asked: Text? = none,
  may_be_renamed: Bool = false,
  note: Wording? = none,
  resent: Stamp? = none,
  first_figure: Stamp? = none,
}

pub DraftV1 is store.Row

pub Draft is store.Row {
  version = 2
  fn upgrade(take old: DraftV1) -> Draft {
    DraftV1 { form, values, stamp, intent, asked, may_be_renamed, note, resent, first_figure } =
      take old
    timing = Timing.of_report(Sendings {
      first_copy: stamp,
      last_copy: max(stamp, resent else stamp),
      first_figure: first_figure.map(given => max(stamp, given)),
    })

    Draft { form, values, timing, intent, asked, may_be_renamed, note }
  }
}

// The upgrade takes every draft for a whole report. Only the time of the report that it corrects
// shows that one was a FIX, and an upgrade can't look that up, so it's done as the row is read.
fn Draft.marked_if_fix(take self, reports: Reports, from: Str) -> Draft {
  claim identical(result, Draft { ..old self, timing: result.timing })
  claim result.timing == (old self).timing
    or Timing.begun(result.timing.first_time()) == (old self).timing

  :correction(number) | :move(number, _) = @intent else return self
  stamp = @timing.first_copy() else return self
  is_fix = @timing == Timing.begun(stamp) and reports.get((from, number))?.stamp == stamp
  if is_fix { Draft { ..self, timing: :of_fix(stamp) } } else { self }
}

fn Focus.with_fixes_marked(take self, reports: Reports, from: Str) -> Focus {
  match take self {
    :nothing => :nothing
    :report(number) => :report(number)
    :draft(draft) => :draft(draft.marked_if_fix(reports, from))
    :choices(choices) => {
      drafts = choices.drafts.map(draft => draft.marked_if_fix(reports, from))
      :choices(Choices { ..choices, drafts })
    }
  }
}
