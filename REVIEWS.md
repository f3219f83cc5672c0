# Reviews

## 2027-01-06, at feb20ef

### Bugs

**1. A name counts as a new one if its punctuation is left out.** This is minor, since it takes an
organizer's slip, but it can seat a judge who has a conflict.
- Input: in a new event, enter project A and add the judge `Di O'Neil`, who declares a conflict with
  A. Add the judge `Di ONeil`, and assign in panels of 1.
- Right answer: the second name gets 409 `name_taken`, as `Di O Neil` does, and the assignment gets
  409 `not_enough_judges`. NOTES.md says that names are compared "word by word, ignoring case,
  punctuation…", and these differ only by an apostrophe inside a word.
- What it did: 201 and then 200. A shows Di O'Neil's conflict, and Di ONeil on its panel.
- It does the same for `Min-jun Kim` and `Minjun Kim`, for `J.R. Smith` and `JR Smith`, and for
  O'Neil with the apostrophe typed as `´` (U+00B4) or `ʼ` (U+02BC).
- Categories have it too. With `Women's Health` added, a project in `Womens Health` gets 400. Adding
  that name gets 201, and the two then each have a project with `category_rank` 1.

### For the owner to decide

I saw each of these. They're documented, or are the server library's way, and earlier tickets
settled 2, 4 and 5. But each could hurt a user.
1. **A project that leaves after one score can't be withdrawn,** though the ticket makes no
   exception (NOTES.md's open question). With Cy and Di in panels of 2, A has one 100 and B two 90s.
   Withdrawing A gets 409 `score_locked`. A ranks first, the standings stay incomplete, and dropping
   Di gets 409 `not_enough_judges`.
2. **A judge who loses their token can score one project twice.** Cy gives A 100, is dropped, and is
   added again as `Cy 2`. Cy 2 can be seated on A, which then ends up complete with two scores, both
   Cy's. The docs don't warn that they need a conflict with each project that they'd scored.
3. **A project that's withdrawn by mistake and entered again loses its conflicts.** It gets its
   panel at once, and went to the judge who had declared a conflict with the first entry.
4. **An organizer can score in a judge's name,** by inviting again one who hasn't scored, and using
   that invitation.
5. **A judge can change the winner after the standings are complete.** A has 10 and 100, and B two
   80s. The judge who gave the 10 declares a conflict, and A ranks first, marked incomplete.
6. **The categories `C` and `C#` are one.** With `C` added, adding `C#` gets 409, and a project or a
   judge that's entered in `C#` is put in `C`.
7. **Assigning an empty event fixes its panel size.** After a mistaken 10, a size of 1 gets 409, and
   so does each project until there are ten judges.
8. **A journal that's cut short loses scores, and only the log hints at it.** I killed the server
   and cut its journal in half, as a bad copy might. It started with 4,680 of 10,000 scores, and
   logged that it had removed 159 bytes. A kill by itself lost nothing.

### Tried, with nothing found

All of this was on the built server.
- About 138,000 random actions in 1,400 events, with panels of 1 to 10, withdrawals, categories,
  dropouts, new tokens and 178 kills. A separate model checked the refusals, panels, standings,
  progress and judges' lists. A separate solver checked each assignment and late change by the aims.
- About 590 assignments of the largest event, with skewed and chained categories, late judges and
  partial scores, but no conflicts. None failed, and the slowest took 0.66 s.
- An event's routes and the judges' lists, scores and conflicts, called by a stranger, the wrong
  organizer, another event's judge, a dropout and an invitation, and with another event's ids.
- Odd scores, text, JSON and paths. Idempotency keys that were repeated, reused for another request
  or by another caller, or sent after a restart. A token that was replaced during its request.
- 300 races among two scores, a withdrawal, a dropout, a new invitation and an assignment. Ten
  judges scoring through three kills and three SIGTERMs, and then retrying.
- A second server on the same data, data behind a link, data replaced while in use, and data that
  the first version saved.

### What README.md called proved

I made three slips in a scratch copy, and `stet prove` still passed. The committed code has none of
them, and README.md now says that these parts aren't proved.
- Signing in gives a judge's token the wrong id. The proofs of who may do what start from that id.
- A score of 0 is left out of a judge's count of scores. The proof that nobody else can replace their
  token uses the same count as the route.
- A refusal shows a project's entrants as its title. The claims cover just the ids and the numbers.
