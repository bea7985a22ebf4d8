# Notes

## Rules that must always hold
1. My shelter's occupants are counted once, however often my report is resent or corrected.
2. If my message has two equally good readings, I'm asked, and neither is saved. I'm also asked if the last label before my unlabeled note could belong to either of two values, and both ways are complete.
3. Every reply fits the configured length, and no name or number in it is cut short.
4. Every text that a gateway posts from my phone is kept exactly as I wrote it, even if it wasn't understood, and whatever its `id` and `sent_at`.
5. A report is saved only if it's complete and passes its form's checks.
6. My correction changes only the fields that I name, and only in my own reports. Once I have reports for several shelters, no `FIX` starts a correction without the report's number.
7. Only coordinators can define forms and shelters, or read what was sent.
8. My resend never displaces another phone's different count unless I say that it's a new report. It then counts over every report sent before my latest copy of it.
9. None of my numbers goes into a note unless I labeled the note or confirmed it.
10. My saved note stays on the coordinators' list, exactly as I wrote it, until I replace it.
11. A yes or a no that's taken as my answer does just what its number would have done. It never answers a numbered question that replaced one I hadn't answered.
12. Every question tells me an answer that works.
13. My new report is never dated before the first message that gave it a figure, apart from README.md's limit on older releases.

## Reading a message
- Every word has to be a keyword, a label, a value, a unit or part of the note. One stray word refuses the message.
- `৷` (U+09F7) is read as the full stop `।`. A form may have it inside a keyword, a label or an option, as a saved one may anywhere in them, but no message can then match that word.
- A label may follow its number or option once the message, or the report that it answers for, has named the shelter. It never may in a `FIX`.
- A value without a label fills the first empty field other than the note. Once a label has skipped ahead, only the shelter and the note may go without.
- A unit may come straight after its number in any message, and so before a label that follows.
- Only shelter names may be misspelled: by one typo from 4 letters, and by two from 8. A code, or a number in a name, has to be exact.
- A further word counts as part of a name only if it leaves fewer typos.
- A terse reading, which has no unit, no note and no label after its value, beats any other. After that the one with fewer words in its note is better, then one with fewer typos, and then one that passes the ranges and checks. Being complete doesn't make a reading better.
- `1,200` is read both as one number and as two, if the field allows 1200. But `6,200` may be two numbers where 6200 is too large.
- A number that's too large for the field that it begins in, is grouped in lakhs or thousands, and has a 0 right after its last comma is read only as one, and asked about. That goes for `6,000`, `120,030`, `1,50,000` and `100,00,000`, and up to 18 digits. Other groups, such as `500,12,000` and `150,50,000`, may be several numbers.
- What looks like a decimal or a signed number, as in `12.5`, `.5` or `people -5`, has to be confirmed, unless it's in a labeled note. In `people-5` and `people:-5`, the dash is a separator.
- A message that begins with `FIX` is always a correction, even if that's also a label or a name.
- A message with hundreds of readings, or whose choices don't all fit in a reply, is refused as unclear.
- If a field in a check is left out, the check fails only if no amount would pass it.

## The note
- A note is the message from the note's first word to the end, less trailing spaces. Here and below, a line break or any other white space is a space.
- If that first word is a number, the note begins with the point and signs that touch it. Those are dashes, and mathematical and currency signs. One that's never a separator may also stand apart, as in `< 5`. These are separators: a dash or a point that touches the word before, `:-`, a run such as `--` or `...`, and an `=`, a `/` or a `|` that follows no sign.
- A note's length is counted in Unicode code points. If the note, or either way to take it, is too long, the message is refused, and the reply asks for a shorter note. If that was an answer, its question stays open.
- The note's label is an ordinary word if no word follows it.
- Only a report that has named its shelter may leave out the note's label, and not straight after that name. Such a note has a letter, and doesn't begin with any field's unit.
- If such a note has a number, even one like `½`, and every best reading lacks a required field, the message is refused. If only some do, they're all offered with the note, as for `SH Rampur 1,000 need 5 boats`.
- If such a note's first letter touches the number before it, as in `3o`, the sender has to confirm it, and is then asked for any field that's missing.
- Where rule 2 asks about the last label before such a note, as in `120 people, 0 dead, 40 need food`, the best readings of each way are offered, even if one way fails a range or a check.
- If nothing but spaces is between such a note and an optional value without a label, or that value's unit, the sender is asked whether the note begins with the value, as in `SH Rampur 120 30 no medicine`. That's the only way for a note to begin straight after the shelter's name.
- A confirmation is worded as if there were no note, and then ends with as many of the note's words as fit, and `...` for the rest, if even that fits. A note is only cut at a space, or at a comma, a semicolon or a full stop that follows no digit.
- Choices show how their notes begin if those differ, or if a number is in doubt, and then as far as the note's first number if they can. They're worded more briefly to make room, and a note's length never keeps them from being shown. Other questions leave the note out.
- When reports are compared, the note is a value like any other, and two notes are the same if their words are. So a resend keeps the first wording.

## Questions
- A phone has one open question, which doesn't expire. Its next report ends it, even one that comes late. A late `FIX` ends a question about a field, and no other late message does.
- Choices are numbered on from those of the question just before, so that a late answer can't pick from the wrong one. A message that gets the very question that's open leaves its numbers as they are, and replaces nothing, even if it came late or after a stray message.
- A yes or a no has to be the whole message, with no typo. Case, punctuation and the question's language don't matter.
- Either word answers whether a report named the wrong shelter, whether it's a resend, and whether the sender's others were for the wrong shelter too. A no to a choice that's the only one gets the question again, and so does either word for a list of several readings.
- A yes or a no that repeats the message before gets the question again, since it may be a resend. So does one that's also a form's keyword, if it would have answered. Choices are always shown with their numbers, which work even then.
- For rule 11, a question about a field can be replaced too. A question that follows an answer replaces nothing, but a whole report or a `FIX` with a number is no answer. Choices that an older release left open take a word only if they're numbered from 1.
- If a choice's options don't all fit in a question about its field, that gives the first few and `...`. If a check doesn't fit beside what to reply, the reply asks for the report again.
- An answer without a label is for the field that was asked about, even if the form has changed since. If the form has come to accept the report, a message that isn't understood gets it back to confirm, by its number.
- An answer that repeats the message before needs its label, since it may be a resend.
- A reply is in Bengali if the last message that had letters had a Bengali one, and otherwise in English.

## Corrections
- Rule 6 counts the shelters that a phone's reports are now for, on any form. A `FIX` that lacks the number is refused, and the reply asks for it.
- A `FIX` without a number, sent while numbered choices are open, changes nothing and gets the choices again, from any phone.
- From a phone with one shelter, `FIX` without a number is for the report that the last message was about. After a message that wasn't understood or came late, it needs the number. It doesn't after a `FIX` that came on time and had a number before its fields. Nor does a phone with only one report, after a refused `FIX` or a late answer.
- A `FIX` of a saved report keeps its time, even if it gives it its first figure, so it doesn't displace a newer report. It can't empty a field.
- Correcting the shelter makes the report before it count again. If the sender has other reports there, they're asked whether to move those too.
- A correction or an answer that comes late isn't used, and its sender is told.

## Resends and wrong shelters
- A report that matches the sender's last for that shelter is a resend: the same report, with a later time. If it matches one as it was before any of its last 100 corrections, the sender is asked whether it's a resend.
- A resend gets that later time whenever no different count from another phone is in its way. So it hides one that was sent before it but arrives after it, and a later `FIX` of another phone's report that had the same values. That phone is told that a newer report counts.
- If a report would displace another phone's that has different values, and any of the sender's for that shelter says the same or once did, they're asked whether it's a resend, and shown nothing of the other.
- Two reports have the same numbers if every number that both give is the same and one of those is above 0, whatever their choices say. If a report has the same numbers as the sender's last for another shelter, they're asked whether that named the wrong shelter. Different numbers under another name are a second shelter's.
- On yes, the earlier report becomes what the new message says, and takes its time. That's a whole report and speaks for every field, so an optional one that it leaves out is emptied. But the note is kept unless the new message has one, and that message is then asked about as a resend if it comes again.
- If a report comes late, and one of the sender's for another shelter has ever had its shelter or the same numbers, they're asked which shelter it's for, after any other question about it.

## A report's time
- A figure dates a report even if it's later put right. A keyword, a shelter, a note and the number of a choice aren't figures. A report that never gets one takes its time from the message that began it.
- A *copy* is a report that's sent again while a question about it is open, even one about a field. It has the same words as the report, or gets the same choices.
- A report takes the time of its latest copy, in whatever order they arrive. But it keeps its first time if the count that stands is another phone's, is different and was sent between the two, unless its sender says that it's new. Only a no to "Is this a resend?" says that.
- A copy is asked again any of the report's questions that have been answered. So one that has no figure drops any that the answers gave, and the next figure is its first.

## Gateways and coordinators
- Any phone may report. A false report is put right by a newer one.
- Totals are never added across forms.
- A gateway speaks for every phone and gets their replies, so its token can read or correct any report by posting a `FIX` from that phone. That's within rule 7.
- A post is a retry if its caller, `id`, `from`, `text` and `sent_at` all match an earlier one's.
- A post with a bad `id` or `sent_at`, even an empty one, is logged each time, with an empty reply. It changes no report and nothing in the phone's conversation, and a mended post is no retry of it. If both are bad, the first in the post is named.
- A post that isn't JSON in UTF-8, or lacks a usable `from` or `text`, gets a 400 and isn't kept.
- Half of a surrogate pair, as when an emoji is cut in two, is kept as U+FFFD. That's the one exception to rule 4.
- Phone numbers are compared as they're written, so a gateway has to keep to one format.
- A coordinator may post a message too, as for a report that was phoned in. The log says who posted each.
- A keyword, a label or a unit is one word of up to 20 letters, and an option may also be a number. A shelter's code has up to 10 letters and digits, and its name up to 80.
- Forms and shelters can be redefined, but not removed. A form that has reports has to keep its fields, their types and their options, and may gain units and a note. If it becomes stricter, they still count, and a correction of one has to meet the new form.
