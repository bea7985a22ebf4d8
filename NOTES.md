# Notes

## Open questions
- **May any phone report?** The brief has no list of volunteers, so any number that the gateway passes on may.
- **Are two reports about one shelter two groups of people?** They're taken to be the same people, so the one that was sent last counts, whoever sent it.

## Rules that must always hold
1. My shelter's occupants are counted once, however often my report is resent or corrected.
2. If my message has two equally good readings, I'm asked, and neither is saved.
3. Every reply fits the configured length, and no name or number in it is cut short.
4. What I wrote is kept exactly as I wrote it, even if it wasn't understood.
5. A report is saved only if it's complete and passes its form's checks.
6. My correction changes only the fields that I name, and only in my own reports.
7. Only coordinators can define forms and shelters, or read what was sent.
