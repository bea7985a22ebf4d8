# Reviews

## 2027-01-07, of 7d3f3a6

I ran the built server, with README.md's form and the shelters Rampur (B3), Rajpur, Hatia and Kukri unless another form is given. I tried:
- Yes and no in each spelling, repeated, as a keyword, and around a question about a field, with replies of 160 and of 70.
- Commas, signs and points in numbers, labels in any order, and notes with each of 15,000 unusual characters.
- Resends, corrections, odd `id`s and times, wrong tokens, and paging through the notes.
- Twenty copies of an answer at once, a restart with a question open, and a kill while eight phones were posting. No acknowledged message was lost, and the answer was taken once.
- Messages of 250 KB, and 20,000 shelters with 11 names each, where a report took 18 ms.

I found three bugs, none of them in taking yes and no.

### Bugs, worst first

**1. A number in lakhs that's over its field's limit is saved as several wrong numbers, with no question.**
- Input: define `cash` as `{"fields": [{"name": "place", "type": "shelter"}, {"name": "taka", "type": "number"}, {"name": "families", "type": "number", "required": false}]}`. Send `cash Rampur 1,50,000`, or `cash Rampur taka 1,50,000`.
- Right answer: `asked`, with "Wrong taka", as `cash Rampur 150,000` is. NOTES.md says that a number that's too large and has a 0 right after its last comma "is read only as one, and asked about". This is how numbers are grouped in Bangladesh, and the default limit is one under a lakh.
- What it did: `OK #1 CASH Rampur (B3), taka 1, families 50000`, and the totals have both figures. With a third optional number, `1,00,000` and `1,000,000` are each saved as 1, 0 and 0. There `1,20,000` gets two choices, and neither is 120000.

**2. A note loses the point or the sign of the number that it begins with.**
- Input: `SH Rampur 120 30 note .5 m of water inside`.
- Right answer: the note `.5 m of water inside`. Rule 12 keeps a note "exactly as I wrote it", and README.md says that everything after the label is the note. NOTES.md begins a note at its first word, but no owner would want half a meter to become five.
- What it did: saved `5 m of water inside` with no question, and that's what the lists of notes and of reports show. Likewise `note <5 bags left` became `5 bags left`, and `note -2 boats` became `2 boats`. Without the label, the only choice that's offered is `5 m water` for `.5 m water`.

**3. A fully labeled report is refused as unclear if its shelter comes after seven or more fields.**
- Input: define `census` with the shelter field `place`, and then the numbers men, women, boys, girls, elderly, disabled and pregnant. Send `census men 5 women 6 boys 7 girls 8 elderly 9 disabled 10 pregnant 11 place B3`.
- Right answer: `saved`. README.md allows "fields with labels, in any order" and 20 fields. NOTES.md refuses a message as unclear for hundreds of readings or for choices that don't fit, and this has one reading.
- What it did: `Not saved: unclear. Send it again with the shelter's code and labels.` It already has both, so doing as the reply says gets the same refusal. With eight numbers, a bare `Rampur` at the end is refused too. With ten and no shelter, the report is refused where it should be asked for its place. The same fields are saved if the shelter comes first.

### For the owner to decide

These are as README.md and NOTES.md describe, or are left open by them, but each could hurt a user.

1. **Should a second `yes` in a row be taken when it's plainly a new message?** Send `SH Hatia 100 10`, `SH Hatia 200 30`, `SH Kukri 200 30` and `yes`, and the service asks about the other reports. Every further `yes` gets that question again, with no reason given, even with a new `id` and a later `sent_at`. The correction stays unsaved until the volunteer sends `3` or another spelling. That's the ticket's own complaint. It also happens with water required, when `yes` for the water is followed by "Was that the wrong shelter?", or when a `yes` that confirms is followed by the question about water.
2. **Should a `yes` answer a question that has just replaced another?** This is NOTES.md's first open question. Send `SH Hatia 200 30`, `SH Rampur 50 5 3 injured` and `SH Kukri 200 30`, and then a `yes` that's meant for the injured. Hatia's 200 people move to Kukri, and Rampur's report is never saved.
3. **Does "Which?" say what to reply?** A single choice may read `Which?` and `1) SHELTER Rampur (B3), people 120, …`, with neither "Not saved" nor "Reply". It can pass for a confirmation. That's the usual wording at 70, and a note of 90 characters brings it about at 160. At 70, the note's number that's being confirmed may be cut off too.
4. **Should letters that touch a number begin a note?** `SH Rampur 1200 1k` saves 1 child and the note `k`. `SH Rampur 500 2শ` saves 2 children, and `SH Rampur 100 3O`, with a letter O, saves 3. None is asked about. README.md's limit has the same effect on `SH Rampur 30 children, 3 injured`, which saves 30 people and 3 children.
5. **Should an old message that's resent undo the same phone's newer count?** Without a `sent_at`, `SH Hatia 300 30`, `SH Hatia 400 40` and a copy of the first leave 300, with no question. A resent `FIX people 210` changes the newer report in the same way.
6. **Should a call for help that's repeated move up the list?** A second `SH Hatia 50 5 need rice` keeps the first one's `noted_at`, so a coordinator who reads the notes with `?since=` never sees that it's still needed.
7. **Should a `FIX` with a number end an open question without saying so?** After `SH Hatia 200 30` and `SH Kukri 200 30`, which is asked about, `FIX 1 people 210` drops Kukri's report. So does a refused `FIX 9 people 4`. The answer then gets "Begin with a keyword".
8. **Should `ঃ` be read as a colon?** It looks like one, and is often typed for one. `আশ্রয় রামপুর লোকঃ ১২০ শিশুঃ ৩০` is refused.

## 2027-01-07, of 2f801bf, a second look

I ran the built server, with README.md's form and the shelters Rampur (B3), Rajpur, Hatia and Kukri unless others are given. A and B are phones. I looked where the review above didn't:
- Everyday wording on forms with several optional fields, forms of 20 fields, and similar names.
- Questions that are left open while time passes, another phone reports, or the form or the shelters change.
- About 137,000 drawn messages, some of them late, while forms were being redefined, with replies of 160 and of 70. None caused a panic or too long a reply, and the totals of numbers matched the lists of reports.
- Data from three older builds, with questions open. The totals, reports and texts were the same afterwards, and each question could be answered, except that the oldest build's question about a field didn't take an answer without its label.
- A failing write, by a limit on file size. Posts were refused, and all 154 acknowledged messages were there after a restart. The server wouldn't start on a journal that was cut short, or on data that another was using.
- Malformed posts, the notes of several forms, and 8,000 reports from one phone, of which the last took 13 ms.

I found three more bugs. No code has changed since the review above, so its three are still open.

### Bugs, worst first

**1. "0 dead, 40 need food" is saved as 40 dead, with no question.**
- Input: define `harm` as `{"fields": [{"name": "place", "type": "shelter"}, {"name": "people", "type": "number"}, {"name": "injured", "type": "number", "required": false}, {"name": "dead", "type": "number", "required": false}, {"name": "note", "type": "note"}]}`. Send `harm Rampur 120 people, 0 dead, 40 need food`.
- Right answer: `asked`, offering dead 0 and the note `40 need food`. README.md lets a label follow its number, and says that a number in a note is confirmed, and that an optional value before a note is asked about. NOTES.md does prefer the shorter note, but no owner would want this guessed. Unlike question 4 above, the report is complete without the 40.
- What it did: `OK #1 HARM Rampur (B3), people 120, injured 0, dead 40, note need food`, and the totals have 40 dead. `120 people, 2 dead, 15 houses destroyed` saves 2 injured and 15 dead, though `120 people, 2 dead, houses destroyed` is read rightly. Choices go wrong too. With the optional choices food and water, `120 yes water, no medicine` saves food yes, water no and the note `medicine`.

**2. A report that's sent again after an unanswered question gets the first message's time, so it may not count.**
- Input: A sends `SH Rampur 300 30`, B sends `SH Rampur 500 50`, and A sends `SH Rampur 300 30`, which is asked about and not answered. B sends `SH Rampur 600 50`. The next day, with a new `id` and `sent_at`, A sends `SH Rampur 300 30`, is asked whether it's a resend, and answers `no`.
- Right answer: a total of 300. NOTES.md says that the last report sent counts, and that a no saves it as a new report. That's what happens if A has sent `hello` in between.
- What it did: `OK #2, but a newer report counts`, and the total stays at B's older 600. It's the same without `sent_at`, and with other choices. If `SH Rakpur 120 30` is left unanswered, sent again three days later and answered with `1`, the reply is a plain `OK #1`. But the report is dated three days ago, and that day's totals by `?since=` leave the shelter out.

**3. Two choices can read exactly alike, though one adds a report and the other overwrites an earlier one.**
- Input: in README.md's form, rename the field `place` to `shelter`, which is also the keyword. Send `shelter Rampur 120 30`, and then `FIX people 6000`, which is asked about. Then send the new report `shelter Hatia people 200 children 40`.
- Right answer: a second report, since NOTES.md says that a phone's next report ends its question, or else choices that say how they differ. Under rule 2 the sender is asked so that nothing is guessed.
- What it did: offered `1) SHELTER Hatia (H1), people 200, children 40` and `2) SHELTER Hatia (H1), people 200, children 40`. `1` gives a total of 320. `2` turns report #1 into Hatia's, so Rampur's 120 people drop out, and the total is 200.

### For the owner to decide

These are as README.md and NOTES.md describe, or are left open by them, but each could hurt a user.

1. **Should two typos be enough to replace another shelter's count?** If `North Hatia` is listed and `South Hatia` isn't, `SH South Hatia 40 5` is saved for North Hatia with no question, and replaces another phone's 900. `West Kukri` is taken for `East Kukri` in the same way. Only the name in the confirmation shows it.
2. **Should an option be cut out of a phrase without a question?** After `SH Rampur 120 30`, `no-one has food` is saved as water no and the note `one has food`. `water: no problem` is saved as water no and the note `problem`. Each tells a coordinator the opposite of what was meant.
3. **Should a call for help be listed while its report waits for an answer?** `SH Hatia 50 5 3 injured` is on no list of notes until it's confirmed, so a flat battery leaves it only in the log. And if `SH Rampur 120 note 3 injured, send a doctor` is asked for its children, and the volunteer replies with the whole `SH Rampur 120 30`, the note is dropped unannounced.
4. **Should a message be read afresh once its shelter has been added?** `SH Rakpur 120 30` offers Rampur and Rajpur. After a coordinator adds Rakpur, the same message from that phone still offers only those two, however often it's sent. From another phone it's saved for Rakpur.
5. **Should a copy of an older report be saved again, even with the same `sent_at`?** After `SH Hatia 300 30 need rice` and `SH Hatia 400 40`, each copy of the first with a new `id` becomes a new report, and puts `need rice` at the top of the notes again. A corrected figure comes back too. After `SH Hatia 3000 30`, `FIX people 300` and `SH Hatia 400 40`, a copy of the first isn't asked about, though NOTES.md can be read as saying that it is. Without a `sent_at`, the total is then 3000. With one, it's 3000 for Hatia once the newer report is moved to another shelter.
6. **Should a post without a `sent_at` be a retry for ever?** README.md asks for a unique `id`. If a gateway reuses one, a `1` that answers a new question gets the `OK` of an earlier `1`. The new report isn't saved, and that text isn't logged, which rule 10 seems to rule out.
7. **Should `1 000` be asked about, as `6,000` is?** `SH Rampur 1 000` and `SH Rampur 2, 000` are saved as 1 and 2 people, with 0 children.
