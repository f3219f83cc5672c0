# Notes

## Open questions about the spec
- **What may a judge see of projects that aren't theirs?** The spec has judges see only their own
  assignments, but they can't declare a conflict with a project that they can't see. So a judge can
  list the title and entrants of every project in their event, and nothing else about those.
- **What if a late conflict leaves nobody to take the seat?** Equal panels and no conflicts can't
  both hold then. The conflict wins: it's recorded, and the project stays short and incomplete until
  the organizer adds a judge.
- **What if a judge loses their token after scoring?** Whoever holds that token can set the judge's
  scores aside by declaring conflicts, so an organizer can't be given a new one. The judge is
  replaced as a dropout, and their scores stand. One lost reply from `POST /me/token` is enough for
  that. The old token could be allowed to swap again, but then so could a thief who had it. If the
  same person is added under another name, they have to declare their conflicts again.
- **May an organizer be trusted not to pose as a judge?** An organizer sees each invitation, and can
  issue a new one until the judge has a score that counts. So they can swap it themselves and score
  in that judge's name, and the judge only notices that they can't sign in. Preventing that takes a
  way to reach judges that bypasses the organizer, such as email.
- **Is a conflict with a project, or with its entrants?** It's with one project. If an entrant enters
  a second one late, their coach may be seated on it at once, and has to declare that conflict too.
  Carrying conflicts over would need entrants to be records, and not free text.
- **Who records a conflict that comes out after its judge has left?** Nobody can. Only judges declare
  conflicts, and a dropout's token has ended, so their score counts for good. If organizers could
  record one, they could also set aside any score that they disliked.
- **Should an event ever close?** None does. A judge can declare a conflict after the prizes are
  given, which sets their score aside and changes the standings.
- **Should assigning again move as few seats as it can?** It only aims for even workloads. With 200
  projects, panels of 3 and a 21st judge, it moved 56 seats where 28 would do, and one judge lost 10
  of their 30. A judge who was halfway through a moved project gets 404 for their score.

## Rules that must always hold
1. Nobody judges a project that they've declared a conflict with.
2. Every project gets the same number of judges, unless a late conflict has left nobody for a seat.
3. An assignment is refused only when none exists, and the refusal names the projects that fall
   short.
4. An assignment makes the workloads as even as the conflicts and the submitted scores allow.
5. Once I've submitted a score, nobody can change or remove it, not even an organizer.
6. A score that hasn't come in never counts as zero, and a project that's waiting for one is marked
   incomplete.
7. A judge sees and scores only their own assignments, and an organizer only their own events.
8. An event's panel size never changes once it's set, and a judge who has dropped out stays out.
9. A score that's set aside is one that its judge really submitted.
10. No other judge learns a judge's score, even one that's set aside, or the reason for a conflict.
11. Only its organizer can add a judge to an event, and an invitation is only good for a token.

## Other rules
- An assignment fixes the panel size even if the event has no projects or judges yet. Projects are
  then refused until it has enough judges.
- A judge can't be added under the name of another in their event, even a dropout. Names are compared
  word by word, ignoring case, punctuation, invisible characters and the dot on an i, but not accents.
- A judge can be given seats before they've used their invitation.
- Nothing can be edited or deleted: not an event, a project, a judge's name, a conflict or a dropout.
- Declaring a conflict again, or dropping a judge again, succeeds and changes nothing.
- A dropout's token stops working, so they can't declare a conflict afterward.
- Another organizer's event, and a project that isn't assigned to the judge who scores it, get 404.
- A request for an invitation that repeats an idempotency key gets 409. A repeated swap for a token
  gets 401, since the first one ended the invitation or token that it was sent with.
