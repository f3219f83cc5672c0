# Notes

## Open questions about the spec
- Should two titles that are just punctuation, such as "?" and "!", count as different? Titles are
  compared as names are, which leaves nothing of either. So by the same entrants, the second gets 409
  `already_entered`. Entrants that are just punctuation match each other in the same way.

## Rules that must always hold
1. Nobody judges a project that they've declared a conflict with.
2. Every project that isn't withdrawn gets the same number of judges, unless a late conflict has
   left nobody for a seat.
3. An assignment is refused only when none exists, and the refusal names the projects that fall
   short.
4. An assignment makes the workloads as even as the conflicts and the submitted scores allow.
5. Once I've submitted a score, nobody can change or remove it, not even an organizer.
6. A score that hasn't come in never counts as zero, and a project that's waiting for one is marked
   incomplete.
7. A judge sees and scores only their own assignments, and an organizer only their own events.
8. An event's panel size never changes once it's set, and a judge who has dropped out stays out.
9. A score that's set aside is one that its judge really submitted.
10. No other judge learns a judge's score, even one that's set aside, or the reason for a conflict.
11. Only its organizer can add a judge to an event, and an invitation is only good for a token.
12. An assignment leaves as few projects without an expert as the most even workloads allow, and
    then gives experts as many seats as it can. A late change fills empty seats by the same aims.
13. Assigning again moves no more seats than rules 4 and 12 need. They come first, so nothing of
    theirs is given up to save a move.
14. Categories never make the work less even, seat a judge who has a conflict, or cause an
    assignment to be refused.
15. Once a project has had a score, its category never changes, even if that score is set aside.
16. A withdrawn project has no judges. It never keeps the standings incomplete, keeps a judge
    waiting, or causes an assignment to be refused.
17. Withdrawing a project changes no other project's panel.
18. A withdrawal can't be undone.
19. Entering the same title and entrants again never makes a project compete twice, or gets around a
    conflict that was declared with it.
20. A project or a judge is only ever put in a category that its organizer named.
21. Whatever was saved before still opens, with every judge, project, category and score.

## Other rules
- A judge may list the title and entrants of every project in their own event that isn't withdrawn,
  so that they can spot conflicts. They see nothing else of a project that isn't theirs.
- A late conflict is recorded even if it leaves a panel short. The project is then incomplete until
  the organizer adds a judge.
- A judge who loses their token after scoring is replaced as a dropout, and their scores stand. An
  old token never works again. If they're added under another name, they have to declare their
  conflicts again.
- Organizers are trusted to pass invitations on, and not to use them.
- A conflict is with one project, and not with its entrants. If they enter another, their coach has
  to declare that conflict too.
- Only a judge declares their conflicts, so a dropout's scores stand, whatever comes out later.
- An event doesn't close, so a conflict can change the standings until its judge is dropped.
- A seat is moved when a judge who was on a project's panel before an assignment isn't on it
  afterward. Their score for it then gets 404. Of the assignments that are equally good by every aim,
  any may be chosen.
- An assignment fixes the panel size even if the event has no projects or judges yet. Projects are
  then refused until it has enough judges.
- A judge can't be added under the name of another in their event, even a dropout.
- A # counts as straight after a letter even if an accent or an invisible character comes between.
  The second # in C## doesn't, so that's the same name as C#.
- A conflict keeps a withdrawn project from being entered again even if its judge has dropped out.
- If a saved event has a project both competing and withdrawn, `already_entered` names the one that's
  competing. The copies in such an event stay separate projects, each with its own conflicts.
- A judge can be given seats before they've used their invitation.
- A project's category and a judge's categories can be replaced, and a project can be withdrawn.
  Nothing else can be edited or deleted: not an event, a category, a project, a judge's name, a
  conflict or a dropout.
- A score that's been set aside doesn't stop a withdrawal, and stays on the project's record.
- Setting a withdrawn project's category gets `withdrawn`, even if it's the one that it has, or it's
  locked too. A conflict with it gets 404, even one that was already declared.
- A judge is an expert by the categories that they have now, even on a project that they've scored.
- A category that the event doesn't have gets 400, even where the request would also get a 409. An
  event that has 50 categories gets `too_many_categories`, even for a name that's taken.
- Declaring a conflict again, dropping a judge again, or withdrawing a project again, succeeds and
  changes nothing.
- A dropout's token stops working, so they can't declare a conflict afterward.
- Another organizer's event, and a project that isn't assigned to the judge who scores it, get 404.
- A request for an invitation that repeats an idempotency key gets 409. A repeated swap for a token
  gets 401, since the first one ended the invitation or token that it was sent with.
