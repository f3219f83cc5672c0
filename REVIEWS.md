# Reviews

## 2027-01-06, at feb20ef

### Bugs

**1. A name counts as a new one if its punctuation is left out.** This is minor, since it takes an
organizer's slip, but it can seat a judge who has a conflict.
- Input: in a new event, enter project A and add the judge `Di O'Neil`, who declares a conflict with
  A. Add the judge `Di ONeil`, and assign in panels of 1.
- Right answer: the second name gets 409 `name_taken`, as `Di O Neil` does, and the assignment gets
  409 `not_enough_judges`. NOTES.md says that names are compared "word by word, ignoring case,
  punctuation…", and these differ only by an apostrophe inside a word.
- What it did: 201 and then 200. A shows Di O'Neil's conflict, and Di ONeil on its panel.
- It does the same for `Min-jun Kim` and `Minjun Kim`, for `J.R. Smith` and `JR Smith`, and for
  O'Neil with the apostrophe typed as `´` (U+00B4) or `ʼ` (U+02BC).
- Categories have it too. With `Women's Health` added, a project in `Womens Health` gets 400. Adding
  that name gets 201, and the two then each have a project with `category_rank` 1.

### For the owner to decide

I saw each of these. They're documented, or are the server library's way, and earlier tickets
settled 2, 4 and 5. But each could hurt a user.
1. **A project that leaves after one score can't be withdrawn,** though the ticket makes no
   exception (NOTES.md's open question). With Cy and Di in panels of 2, A has one 100 and B two 90s.
   Withdrawing A gets 409 `score_locked`. A ranks first, the standings stay incomplete, and dropping
   Di gets 409 `not_enough_judges`.
2. **A judge who loses their token can score one project twice.** Cy gives A 100, is dropped, and is
   added again as `Cy 2`. Cy 2 can be seated on A, which then ends up complete with two scores, both
   Cy's. The docs don't warn that they need a conflict with each project that they'd scored.
3. **A project that's withdrawn by mistake and entered again loses its conflicts.** It gets its
   panel at once, and went to the judge who had declared a conflict with the first entry.
4. **An organizer can score in a judge's name,** by inviting again one who hasn't scored, and using
   that invitation.
5. **A judge can change the winner after the standings are complete.** A has 10 and 100, and B two
   80s. The judge who gave the 10 declares a conflict, and A ranks first, marked incomplete.
6. **The categories `C` and `C#` are one.** With `C` added, adding `C#` gets 409, and a project or a
   judge that's entered in `C#` is put in `C`.
7. **Assigning an empty event fixes its panel size.** After a mistaken 10, a size of 1 gets 409, and
   so does each project until there are ten judges.
8. **A journal that's cut short loses scores, and only the log hints at it.** I killed the server
   and cut its journal in half, as a bad copy might. It started with 4,680 of 10,000 scores, and
   logged that it had removed 159 bytes. A kill by itself lost nothing.

### Tried, with nothing found

All of this was on the built server.
- About 138,000 random actions in 1,400 events, with panels of 1 to 10, withdrawals, categories,
  dropouts, new tokens and 178 kills. A separate model checked the refusals, panels, standings,
  progress and judges' lists. A separate solver checked each assignment and late change by the aims.
- About 590 assignments of the largest event, with skewed and chained categories, late judges and
  partial scores, but no conflicts. None failed, and the slowest took 0.66 s.
- An event's routes and the judges' lists, scores and conflicts, called by a stranger, the wrong
  organizer, another event's judge, a dropout and an invitation, and with another event's ids.
- Odd scores, text, JSON and paths. Idempotency keys that were repeated, reused for another request
  or by another caller, or sent after a restart. A token that was replaced during its request.
- 300 races among two scores, a withdrawal, a dropout, a new invitation and an assignment. Ten
  judges scoring through three kills and three SIGTERMs, and then retrying.
- A second server on the same data, data behind a link, data replaced while in use, and data that
  the first version saved.

### What README.md called proved

I made three slips in a scratch copy, and `stet prove` still passed. The committed code has none of
them, and README.md now says that these parts aren't proved.
- Signing in gives a judge's token the wrong id. The proofs of who may do what start from that id.
- A score of 0 is left out of a judge's count of scores. The proof that nobody else can replace their
  token uses the same count as the route.
- A refusal shows a project's entrants as its title. The claims cover just the ids and the numbers.

## 2027-01-06, a second review, at 0596d1e

I looked where the first review didn't, and found no new bug. The code hasn't changed, so that
review's bug is still open.

### For the owner to decide

I saw each of these. They follow from the rules as written, but each could hurt a user.
1. **A stolen token can't be stopped while there's no spare judge.** Cy alone is assigned A and B,
   and gives A 90. Someone else swaps Cy's token, which locks Cy out. Inviting Cy again gets 409
   `has_scored`, and dropping Cy gets 409 `not_enough_judges`. The thief gives B 0, and sets aside
   the 90 by a conflict. Adding a judge lets the dropout through, but neither of those can be undone.
2. **A project that's entered twice competes twice.** Enter A, let Cy declare a conflict with it, and
   enter the same title and entrants again, as a retry with no idempotency key would. That gets 201.
   Cy was assigned the copy and gave it 100, so A was ranked both first and second. Withdrawing the
   copy then gets 409 `score_locked`.
3. **A name counts as a new one if a space is left out,** though Japanese names are written both
   ways. `山田 太郎` declared a conflict with A, and `山田太郎` was added and seated on it. Names are
   compared word by word, so it isn't the first review's bug, but it's worth settling with that one.
4. **Dropouts count toward an event's 300 judges,** which the docs don't say. With 300 added and one
   dropped, a replacement gets 409 `too_many_judges`.
5. **All names with just punctuation are one name, and a blank matches it.** With `?` added as a
   category, a project whose `category` is `""` or `--` is put in `?`. Without it, `""` gets 400.
   A title of just a zero-width space is accepted too.

### Tried, with nothing found

All of this was on the built server.
- slow/conflicts.py, which passed. Its slowest timed request took 0.68 s.
- Seven of the largest events, with conflicts, categories, scores, withdrawals and dropouts
  together. The slowest of 175 assignments took 0.92 s. At the end, every competing project had a
  whole panel with no conflict on it, and every score was as given.
- Scoring one of those, 250 judges at a time, while assigning again and reading the reports.
  Then 252 late conflicts at once, which queued for up to 4.2 s, and held up another organizer's write
  for 2.5 s. Then dropping every judge, as README.md advises, which left the standings as they were.
- Disk writes that begin to fail during 10,000 scores, and then work again. Just the scores that got
  201 were kept, and the others got 507. An assignment that ran out of memory saved nothing.
- 15 kills while the journal was being rewritten, which lost no score. With the journal removed,
  emptied, or one bit of it flipped (200 times), the server refused to start.
- Data from the versions just before categories and just before withdrawals, with their tokens,
  invitations and idempotency keys, and 80 kills during startup. Those versions refuse the newer
  data, and leave it whole.
- Races past the limits on events, projects, judges and categories, and eight callers swapping one
  invitation at once, 100 times.
- Fourteen forms of `ORGANIZER_TOKENS`, including two tokens under one name, and an organizer who's
  named as a judge's id. The tokens that I looked for weren't in the data files.
- Names in several scripts, text that's slow to normalize, HEAD, a chunked body, two
  `Authorization` headers, and README.md's example.
