# Notes

## Open questions about the spec
- **What may a judge see of projects that aren't theirs?** The spec has judges see only their own
  assignments, but they can't declare a conflict with a project that they can't see. So a judge can
  list the title and entrants of every project in their event, and nothing else about those.
- **What if a late conflict leaves nobody to take the seat?** Equal panels and no conflicts can't
  both hold then. The conflict wins: it's recorded, and the project stays short and incomplete until
  the organizer adds a judge.
- **What if a judge loses their token after scoring?** Whoever holds that token can set the judge's
  scores aside by declaring conflicts, so an organizer can't be given a new one. The judge is
  replaced as a dropout, and their scores stand.

## Rules that must always hold
1. Nobody judges a project that they've declared a conflict with.
2. Every project gets the same number of judges, unless a late conflict has left nobody for a seat.
3. An assignment is refused only when none exists, and the refusal names the projects that fall
   short.
4. An assignment makes the workloads as even as the conflicts and the submitted scores allow.
5. Once I've submitted a score, nobody can change or remove it, not even an organizer.
6. A score that hasn't come in never counts as zero, and a project that's waiting for one is marked
   incomplete.
7. A judge sees and scores only their own assignments, and an organizer only their own events.
8. An event's panel size never changes once it's set, and a judge who has dropped out stays out.
9. A score that's set aside is one that its judge really submitted.
10. No other judge learns a judge's score, even one that's set aside, or the reason for a conflict.

## Other rules
- A judge can't be added under the name of another in their event, even a dropout. Names are compared
  word by word, ignoring case, punctuation, invisible characters and the dot on an i, but not accents.
- A judge can be given seats before they've used their invitation.
- Nothing can be edited or deleted: not an event, a project, a judge's name, a conflict or a dropout.
- Declaring a conflict again, or dropping a judge again, succeeds and changes nothing.
- A dropout's token stops working, so they can't declare a conflict afterward.
- Another organizer's event, and a project that isn't assigned to the judge who scores it, get 404.
- A request for an invitation that repeats an idempotency key gets 409. A repeated swap for a token
  gets 401, since the first one ended the invitation or token that it was sent with.
