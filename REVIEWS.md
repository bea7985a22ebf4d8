# Reviews

## 2027-01-07, of 7d3f3a6

I ran the built server, with README.md's form and the shelters Rampur (B3), Rajpur, Hatia and Kukri unless another form is given. I tried:
- Yes and no in each spelling, repeated, as a keyword, and around a question about a field, with replies of 160 and of 70.
- Commas, signs and points in numbers, labels in any order, and notes with each of 15,000 unusual characters.
- Resends, corrections, odd `id`s and times, wrong tokens, and paging through the notes.
- Twenty copies of an answer at once, a restart with a question open, and a kill while eight phones were posting. No acknowledged message was lost, and the answer was taken once.
- Messages of 250 KB, and 20,000 shelters with 11 names each, where a report took 18 ms.

I found three bugs, none of them in taking yes and no.

### Bugs, worst first

**1. A number in lakhs that's over its field's limit is saved as several wrong numbers, with no question.**
- Input: define `cash` as `{"fields": [{"name": "place", "type": "shelter"}, {"name": "taka", "type": "number"}, {"name": "families", "type": "number", "required": false}]}`. Send `cash Rampur 1,50,000`, or `cash Rampur taka 1,50,000`.
- Right answer: `asked`, with "Wrong taka", as `cash Rampur 150,000` is. NOTES.md says that a number that's too large and has a 0 right after its last comma "is read only as one, and asked about". This is how numbers are grouped in Bangladesh, and the default limit is one under a lakh.
- What it did: `OK #1 CASH Rampur (B3), taka 1, families 50000`, and the totals have both figures. With a third optional number, `1,00,000` and `1,000,000` are each saved as 1, 0 and 0. There `1,20,000` gets two choices, and neither is 120000.

**2. A note loses the point or the sign of the number that it begins with.**
- Input: `SH Rampur 120 30 note .5 m of water inside`.
- Right answer: the note `.5 m of water inside`. Rule 12 keeps a note "exactly as I wrote it", and README.md says that everything after the label is the note. NOTES.md begins a note at its first word, but no owner would want half a meter to become five.
- What it did: saved `5 m of water inside` with no question, and that's what the lists of notes and of reports show. Likewise `note <5 bags left` became `5 bags left`, and `note -2 boats` became `2 boats`. Without the label, the only choice that's offered is `5 m water` for `.5 m water`.

**3. A fully labeled report is refused as unclear if its shelter comes after seven or more fields.**
- Input: define `census` with the shelter field `place`, and then the numbers men, women, boys, girls, elderly, disabled and pregnant. Send `census men 5 women 6 boys 7 girls 8 elderly 9 disabled 10 pregnant 11 place B3`.
- Right answer: `saved`. README.md allows "fields with labels, in any order" and 20 fields. NOTES.md refuses a message as unclear for hundreds of readings or for choices that don't fit, and this has one reading.
- What it did: `Not saved: unclear. Send it again with the shelter's code and labels.` It already has both, so doing as the reply says gets the same refusal. With eight numbers, a bare `Rampur` at the end is refused too. With ten and no shelter, the report is refused where it should be asked for its place. The same fields are saved if the shelter comes first.

### For the owner to decide

These are as README.md and NOTES.md describe, or are left open by them, but each could hurt a user.

1. **Should a second `yes` in a row be taken when it's plainly a new message?** Send `SH Hatia 100 10`, `SH Hatia 200 30`, `SH Kukri 200 30` and `yes`, and the service asks about the other reports. Every further `yes` gets that question again, with no reason given, even with a new `id` and a later `sent_at`. The correction stays unsaved until the volunteer sends `3` or another spelling. That's the ticket's own complaint. It also happens with water required, when `yes` for the water is followed by "Was that the wrong shelter?", or when a `yes` that confirms is followed by the question about water.
2. **Should a `yes` answer a question that has just replaced another?** This is NOTES.md's first open question. Send `SH Hatia 200 30`, `SH Rampur 50 5 3 injured` and `SH Kukri 200 30`, and then a `yes` that's meant for the injured. Hatia's 200 people move to Kukri, and Rampur's report is never saved.
3. **Does "Which?" say what to reply?** A single choice may read `Which?` and `1) SHELTER Rampur (B3), people 120, …`, with neither "Not saved" nor "Reply". It can pass for a confirmation. That's the usual wording at 70, and a note of 90 characters brings it about at 160. At 70, the note's number that's being confirmed may be cut off too.
4. **Should letters that touch a number begin a note?** `SH Rampur 1200 1k` saves 1 child and the note `k`. `SH Rampur 500 2শ` saves 2 children, and `SH Rampur 100 3O`, with a letter O, saves 3. None is asked about. README.md's limit has the same effect on `SH Rampur 30 children, 3 injured`, which saves 30 people and 3 children.
5. **Should an old message that's resent undo the same phone's newer count?** Without a `sent_at`, `SH Hatia 300 30`, `SH Hatia 400 40` and a copy of the first leave 300, with no question. A resent `FIX people 210` changes the newer report in the same way.
6. **Should a call for help that's repeated move up the list?** A second `SH Hatia 50 5 need rice` keeps the first one's `noted_at`, so a coordinator who reads the notes with `?since=` never sees that it's still needed.
7. **Should a `FIX` with a number end an open question without saying so?** After `SH Hatia 200 30` and `SH Kukri 200 30`, which is asked about, `FIX 1 people 210` drops Kukri's report. So does a refused `FIX 9 people 4`. The answer then gets "Begin with a keyword".
8. **Should `ঃ` be read as a colon?** It looks like one, and is often typed for one. `আশ্রয় রামপুর লোকঃ ১২০ শিশুঃ ৩০` is refused.
