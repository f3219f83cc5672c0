# Notes

## Rules that must always hold
1. Nobody judges a project that they've declared a conflict with.
2. Every competing project gets the same number of judges, unless a late conflict has left nobody
   for a seat. That number never changes once it's set.
3. An assignment is refused only when none exists, whatever the categories, and the refusal names
   the projects that fall short.
4. An assignment has four aims, and gives up nothing of an earlier one for a later one. It makes the
   workloads as even as the conflicts and the submitted scores allow, leaves the fewest projects
   without an expert, gives experts the most seats, and moves the fewest seats. A late change fills
   empty seats by the same aims.
5. Nobody can change or remove a submitted score, not even an organizer. A score that's set aside is
   one that its judge really submitted.
6. A score that hasn't come in never counts as zero, and a project that's waiting for one is marked
   incomplete.
7. An organizer sees only their own events. A judge sees and scores only their own assignments, and
   never learns another judge's score, even one that's set aside, or the reason for their conflict.
8. Only its organizer can add a judge to an event, and an invitation is only good for a token. A
   judge who has dropped out stays out.
9. A project or a judge is only ever put in a category that its organizer named. Once a project has
   had a score, its category never changes, even if that score is set aside.
10. A withdrawal can't be undone, and changes no other project's panel. The project then has no
    judges, and never keeps the standings incomplete, keeps a judge waiting, or causes an assignment
    to be refused.
11. Entering the same title and entrants again never makes a project compete twice, or gets around a
    conflict that was declared with it.
12. Whatever was saved before still opens, with every judge, project, category and score.

## Other rules
- A judge sees nothing of a project that isn't theirs but its title, its entrants and their own
  conflict with it.
- A late conflict is recorded even if it leaves a panel short. The project is then incomplete until
  the organizer adds a judge.
- A conflict is with one project, and not with its entrants. If they enter another, their coach has
  to declare that conflict too.
- A seat is moved when a judge who was on a project's panel before an assignment isn't on it
  afterward. Of the assignments that are equally good by every aim, any may be chosen.
- An assignment fixes the panel size even if the event has no projects or judges yet. Projects are
  then refused until it has enough judges.
- A judge can be given seats before they've used their invitation.
- A judge is an expert by the categories that they have now, even on a project that they've scored.
- A dropout's name stays taken, and their conflict still keeps a withdrawn project from being
  entered again.
- Titles of just punctuation, such as "?" and "!", match each other, and so do such entrants.
- A # counts as straight after a letter even if an accent or an invisible character comes between.
  The second # in C## doesn't, so that's the same name as C#.
- If a saved event has a project both competing and withdrawn, `already_entered` names the one
  that's competing. The copies in such an event stay separate projects, each with its own conflicts.
- A project's category and a judge's categories can be replaced, and a project can be withdrawn.
  Nothing else can be edited or deleted: not an event, a category, a project, a judge's name, a
  conflict or a dropout.
- Declaring a conflict again, dropping a judge again, or withdrawing a project again, succeeds and
  changes nothing.
- Setting a withdrawn project's category gets `withdrawn`, even if it's the one that it has. A
  conflict with it gets 404, even one that was already declared.
- Another organizer's event gets 404. So does a score for a project that isn't assigned to its
  judge, even if it was until their seat was moved.
- A request for an invitation that repeats an idempotency key gets 409. A repeated swap for a token
  gets 401, since the first one ended the invitation or token that it was sent with.
