# Fair judge assignment service

An HTTP service that divides up the judging of a contest. It gives every project an equal-sized
panel of judges without conflicts, locks submitted scores, and never treats a missing score as zero.
If the contest has categories, it seats judges who know them, and ranks the projects within each.

## Running it

    stet build
    export ANN=$(python3 -c 'import secrets; print(secrets.token_hex(16))')
    ORGANIZER_TOKENS=ann:$ANN tmp/main &

`ORGANIZER_TOKENS` lists the organizers as `name:token` pairs, with commas between them. Each sees
only the events that they created, and people who run an event together can have different tokens
under one name. The server listens on `HOST` and `PORT` (127.0.0.1:8080), and saves its data in the
folder `DATA` (data/).

This runs a fair with one project and one judge:

    post() { curl -s "127.0.0.1:8080$2" -H "Authorization: Bearer $1" --json "$3"; }
    field() { python3 -c "import json, sys; print(json.load(sys.stdin)['$1'])"; }

    EVENT=/events/$(post $ANN /events '{"name": "Spring fair"}' | field id)
    PROJECT=$(post $ANN $EVENT/projects '{"title": "Volcano", "entrants": "Lu Chen"}' | field id)
    INVITATION=$(post $ANN $EVENT/judges '{"name": "Cy Young"}' | field invitation)
    CY=$(post $INVITATION /me/token '{}' | field token)
    post $ANN $EVENT/assignment '{"panel_size": 1}'
    post $CY /me/assignments/$PROJECT/score '{"score": 87}'
    curl -s 127.0.0.1:8080$EVENT/standings -H "Authorization: Bearer $ANN"

## Routes

| For organizers | Body | What it does |
|-|-|-|
| `POST /events` | `name` | Creates an event |
| `GET /events`, `GET /events/:id` | | Lists your events, or shows one |
| `POST /events/:id/categories` | `name` | Adds a category |
| `GET /events/:id/categories` | | Lists the `categories`, in the order added |
| `POST /events/:id/projects` | `title`, `entrants`, any `category` | Enters a project, unless it has already been entered |
| `POST /events/:id/projects/:id/category` | `category`, which may be null | Replaces its category, unless it has had a score or is withdrawn |
| `POST /events/:id/projects/:id/withdrawal` | | Withdraws it for good and releases its judges, unless it has a score that counts |
| `GET /events/:id/projects/:id` | | Shows its category, panel, scores and conflicts, and whether it `is_withdrawn` |
| `POST /events/:id/judges` | `name`, any `categories` | Adds a judge, and returns an `invitation` to pass on |
| `POST /events/:id/judges/:id/categories` | `categories` | Replaces the categories that a judge knows, unless they've dropped out |
| `GET /events/:id/judges` | | Lists the judges |
| `POST /events/:id/judges/:id/invitation` | | Replaces a lost invitation or token, unless the judge has a score that counts |
| `POST /events/:id/judges/:id/dropout` | | Drops a judge, and gives their unscored seats to others |
| `POST /events/:id/assignment` | `panel_size` | Assigns the panels |
| `GET /events/:id/progress` | | Lists the projects and judges, with counts of `scored`, `waiting` and `empty` seats, each panel's `experts`, and how many projects are `without_expert` |
| `GET /events/:id/standings` | | Lists each project's `rank`, `category`, `category_rank`, `average` and `is_complete` |

| For judges | Body | What it does |
|-|-|-|
| `POST /me/token` | | Swaps your invitation or token for a new `token`, which no organizer sees |
| `GET /me` | | Shows who you are |
| `GET /me/projects` | | Lists each competing project's title and entrants, so that you can spot conflicts |
| `POST /me/projects/:id/conflict` | `reason`, or `{}` | Declares a conflict |
| `GET /me/assignments` | | Lists your projects, their categories, and your scores for them |
| `POST /me/assignments/:id/score` | `score` | Submits a score, once |

An error has a code in `error`, and a `message`. When too few judges are free of conflicts, an
assignment, a dropout or a late project gets 409 `not_enough_judges`, with a list of
`short_projects`, and nothing is changed. `GET /healthz` needs no token.

Adding a judge or a category under a name that the event already has for one gets 409 `name_taken`.
A category is shown as it was added, and one that the event doesn't have gets 400, with its `field`.
Changing the category of a project that has had a score gets 409 `category_locked`, even if that
score has been set aside.

Entering a project whose title and entrants are both a competing project's gets 409
`already_entered`, with that one's `project_id`, and changes nothing. Each is compared as names are,
and the category makes no difference. A withdrawn project gets the same refusal if any judge has
declared a conflict with it, and can otherwise be entered again. A 400 or `too_many_projects` comes
before this refusal, and `not_enough_judges` after it.

A project is competing until it's withdrawn. It's then left out of assignments, the standings, the
progress and the judges' lists, but its organizer can still look it up, and it still counts toward
the event's limit. A score or a conflict for it gets 404, and setting its category gets 409
`withdrawn`. **Withdrawing a project that has a score that counts gets 409 `score_locked`,** since
no organizer may take a submitted score out of the results.

A write that's retried under an `idempotency-key` header is only done once. But an invitation or a
token is never sent twice, so if that reply is lost, the organizer has to invite the judge again.
They can't once the judge has a score that counts, so **a judge who swaps their token after scoring,
and loses the reply, is locked out.** Replace them as a dropout.

**Organizers are trusted to pass invitations on.** An organizer sees each invitation, and can issue
a new one until its judge has a score that counts. Nothing stops them from using it themselves, and
scoring in that judge's name.

**To keep the results from changing, drop each judge once every score is in.** An event doesn't
close, so until then a judge can still declare a conflict, which sets their score aside. A dropout's
token stops working, and their scores stand.

## How it decides

- **Names** are the same if they match with their spaces and punctuation left out, except that those
  keep two digits apart, as in Grades 1-2 and Grades 12. The marks U+00B4, U+02BC and U+0060, which
  people type for an apostrophe, count as punctuation. So does a #, unless it's straight after a
  letter, as in C#. Case, invisible characters and the dot on an i make no difference, but accents
  do. **So Ann Ali and Anna Li are one name,** and one of them needs an initial.
- **Blanks** get 400, with their `field`. A judge's or a category's name needs something that's left
  to compare. An event's name, a title and entrants just need more than spaces and invisible
  characters, so a title may be "?".
- **Events saved by an earlier version** keep all that they hold, even what would now be refused.
  There, a category's exact name picks it, and any other spelling gets 400 if it fits two, or has
  nothing left to compare.
- **Scores** are whole numbers from 0 to 100. An average is the mean of the scores received, to two
  places, and is null if there are none.
- **Ties** share a rank, as in 1, 2, 2, 4. A project that's still waiting is ranked by the scores it
  has, and marked incomplete. One with no score has no rank, and comes last.
- **A conflict after scoring** sets that score aside. It stays on record unchanged, but no longer
  counts, and another judge takes the seat.
- **Even workloads** means that the heaviest is as light as it can be, then the next, and so on.
- **An expert** on a project is a judge who has its category. Others may judge it too, so categories
  never cause a refusal or an empty seat.
- **An assignment** has four aims, and never gives up any of an earlier one for a later one: the
  most even workloads, the fewest projects that have a category but no expert, the most seats for
  experts, and the fewest seats moved.
- **Late changes** only fill empty seats, by the first three aims, so nobody loses a project that
  they're halfway through. The first assignment fixes the panel size.
- **Assigning again** chooses the unscored seats anew, as you may want after adding a judge,
  changing categories or withdrawing a project, none of which passes a seat to another judge by
  itself. It moves as few as the first three aims need, so a seat may also pass between two judges
  who were already there.
- **A category's ranks** count just its own projects, and share ties in the same way.
- **Limits:** 10 judges to a panel, 1,000 projects, 300 judges and 50 categories to an event, 1,000
  events to an organizer, and 200 characters to a text.

## What's proved, and what's tested

A score *counts* unless its judge's conflict has set it aside. The proofs share these gaps:
- They go by who is signed in. It's only tested that a token signs in the right person, and that a
  used invitation or a replaced token stops working. Whoever swaps a judge's invitation becomes that
  judge, even the organizer.
- They treat a person who's added twice as two judges, so that person could score a project twice,
  or judge one that they have a conflict with.
- They take the comparison of titles and entrants as given. Which spellings match is only tested.
- They trust the library that stores the data, including that a refused change saves nothing, and
  assume that only this program has written that data.
- A request that's said to be accepted could still panic (500) or run out of computing time (422).
  It then saves nothing.

**Proved of every route,** including any that's added later, and also checked on every change:
- Once an event is assigned, each competing project's panel has the event's size, unless every
  remaining judge is on it or has a conflict with it. A withdrawn project has no judges. No unscored
  seat is held by a dropout, or by another event's judge.
- A withdrawn project stays withdrawn, and keeps its category.
- A new project never has both the title and the entrants of another in its event that's competing,
  or that a judge has declared a conflict with.
- A declared conflict is never changed or removed, so its judge never gets a seat on that panel.
- A submitted score is never changed or removed. It can only be set aside by its judge's conflict,
  and a set-aside score is always the one that they submitted.
- Once a project has had a score, even one that's set aside, its category never changes.
- Only a judge can give their own score or declare their own conflict, and only after swapping their
  invitation. They can only score a seat that they hold.
- While a judge has a score that counts, nobody else can replace their token. Finding whether they
  have such a score is only tested.
- An event's panel size never changes once it's set, and a dropout stays dropped. No event, project
  or judge is removed, and no judge moves to another event.
- Only its organizer can change an event, its projects or its judges, though a judge can change
  their own record. Only its organizer and its judges can change its panels.

**Proved of particular changes.** It's only tested that each route checks the request's ids,
category names and limits, passes on the right values, and sends the reply.
- An organizer's assignment, at the event's size if it has one, is refused just when some competing
  project has too few judges who may sit on it, so that no panel would do. Otherwise each competing
  project gets a whole panel.
- A dropout is refused just when one of their unscored projects would be short. A late project,
  within the event's limit and not a repeat, is refused just when it would be short itself.
- Each of those three refusals gives the ids of just the projects that caused it, and says how short
  each is. The titles beside them are only tested.
- A project is refused as a repeat just when it matches one that's competing or has a conflict. That
  changes nothing, and the refusal gives the id of such a project.
- A joined judge's score for a seat that's waiting is accepted, and stored as it was given. Their
  conflict is accepted just when it's with one of the event's competing projects, and takes no other
  judge off a panel.
- A change to a project's category is refused just when it's had a score or is withdrawn. It moves
  no seat.
- A withdrawal is refused just when the project has a score that counts. Otherwise it marks that
  project, takes away its unscored seats, and changes nothing else, so no other panel changes.
  Withdrawing it again changes nothing.

**Proved of what these routes return.** Writing it as JSON is only tested.
- `GET /events/:id/standings` answers the event's organizer, and nobody else. It lists each
  competing project once, under its own title and category, in order of rank, and no withdrawn one.
  An average is the mean of just the scores that count, to the nearest hundredth, and there's none
  without a score. A project is complete just when it has a whole panel's scores, and an assigned
  event just when every listed project is. A higher average has a better rank, and equal averages
  have the same one. The same goes for ranks within a category, and there's none without a category
  or a score.
- `GET /me/assignments` has all of the judge's own seats and no others, each with its project's
  title, entrants and category, and their own score. None is of a withdrawn project.
- `GET /me/projects` is the same whatever seats, scores or conflicts the other judges have.

**Checked whenever panels are chosen:** that no other choice is better by the four aims, taken in
order. If the check fails, the request gets 500. Two things are proved of an assignment that passes:
- It stores the most even workloads that the conflicts and the scores allow, whatever the
  categories.
- Of the choices that are as even, it leaves the fewest projects without an expert, then gives
  experts the most seats, and then moves the fewest seats.

A late change gets the same check, but it's only tested that the panels it stores are the best.

It's only tested that the check always passes, and so that categories never make an assignment fail.
The tests try every possible assignment for small events, and every chain of moves for larger ones.

**Only tested:**
- Who may see what on the other routes.
- That no route tells another judge, another organizer or a stranger of a score, a conflict's reason
  or a set-aside score.
- That a judge can't be added twice under one name, which is also checked on every change. Two
  different names for one person, such as Cy and Cyrus, aren't noticed.
- Which names count as the same or as blank, and that data saved by an earlier version still opens.
- Adding and listing categories, giving them to judges, and that a name finds just the one that's
  meant.
- That the checks on panels, withdrawn projects, unscored seats and names never refuse a change
  that's valid.
- That `GET /me/projects` lists just the competing projects.
- The counts in the progress report, including those of experts, and that it leaves out withdrawn
  projects.
- That rounding an average never makes a tie.
- That adding a judge or a project, dropping a judge or changing their categories moves nobody
  else's seat.
- Crashes, requests that race, and the whole server against a plain model, with panels of 1 to 4.
- The largest event, by test/run.stet, and by slow/conflicts.py with hard patterns of conflicts.
  Both check that assigning takes 3 seconds at most, with categories and without.
