# Fair judge assignment service

This HTTP service divides up the judging of a science fair or a similar contest. An organizer enters
the projects and invites the judges, who declare any conflicts, such as having coached an entrant.
The service then gives every project a *panel* of the same number of judges, none of whom has a
conflict with it, and shares the work as evenly as it can. Each judge's place on a panel is a
*seat*.

A submitted score is locked, and a missing one never counts as zero. If the contest has categories,
the service seats judges who know them, and ranks the projects within each.

## Running a fair

You need Stet, curl and Python 3. Build the server, and start it with one organizer, Ann:

    stet build
    ANN=$(python3 -c 'import secrets; print(secrets.token_hex(16))')
    ORGANIZER_TOKENS=ann:$ANN tmp/main >/dev/null 2>server.log &
    URL=http://127.0.0.1:8080
    curl -s --retry 5 --retry-connrefused $URL/healthz >/dev/null

In the same shell, run a fair with two projects and three judges:

    post() { curl -s "$URL$2" -H "Authorization: Bearer $1" --json "$3"; }
    field() { python3 -c "import json, sys; print(json.load(sys.stdin)['$1'])"; }

    # Ann creates the event and enters the projects.
    EVENT=/events/$(post $ANN /events '{"name": "Spring fair"}' | field id)
    VOLCANO=$(post $ANN $EVENT/projects '{"title": "Volcano", "entrants": "Lu Chen"}' | field id)
    ROBOT=$(post $ANN $EVENT/projects '{"title": "Robot", "entrants": "Bo Li"}' | field id)

    # She invites each judge, who swaps the invitation for a token of their own.
    add_judge() {
      INVITATION=$(post $ANN $EVENT/judges "{\"name\": \"$1\"}" | field invitation)
      post $INVITATION /me/token '{}' | field token
    }
    CY=$(add_judge Cy) DI=$(add_judge Di) ED=$(add_judge Ed)

    # Cy can't judge the volcano, and Ed can't judge the robot. Then Ann asks for panels of two.
    post $CY /me/projects/$VOLCANO/conflict '{"reason": "I coached Lu"}'
    post $ED /me/projects/$ROBOT/conflict '{"reason": "Bo is my nephew"}'
    post $ANN $EVENT/assignment '{"panel_size": 2}' >/dev/null

    # Every score comes in but Di's for the robot.
    post $DI /me/assignments/$VOLCANO/score '{"score": 87}' >/dev/null
    post $ED /me/assignments/$VOLCANO/score '{"score": 92}' >/dev/null
    post $CY /me/assignments/$ROBOT/score '{"score": 80}' >/dev/null

    curl -s $URL$EVENT/standings -H "Authorization: Bearer $ANN" | python3 -c '
    import json, sys
    for row in json.load(sys.stdin)["standings"]:
        print(row["rank"], row["title"], row["average"], "complete" if row["is_complete"] else "incomplete")'
    kill $!

It prints these standings. The robot's missing score doesn't lower its average.

    1 Volcano 89.5 complete
    2 Robot 80.0 incomplete

`ORGANIZER_TOKENS` lists the organizers as `name:token` pairs, with commas between them. Each sees
only the events that they created, and people who run an event together can have different tokens
under one name. The server listens on `HOST` and `PORT` (127.0.0.1:8080), and saves its data in the
folder `DATA` (data/).

## Routes

Every route needs a bearer token, except for `GET /healthz`.

| For organizers | Body | What it does |
|-|-|-|
| `POST /events` | `name` | Creates an event |
| `GET /events`, `GET /events/:id` | | Lists your events, or shows one |
| `POST /events/:id/categories` | `name` | Adds a category |
| `GET /events/:id/categories` | | Lists the `categories`, in the order added |
| `POST /events/:id/projects` | `title`, `entrants`, any `category` | Enters a project |
| `POST /events/:id/projects/:id/category` | `category`, which may be null | Replaces its category |
| `POST /events/:id/projects/:id/withdrawal` | | Withdraws it for good, and releases its judges |
| `GET /events/:id/projects/:id` | | Shows its category, panel, scores and conflicts, and whether it `is_withdrawn` |
| `POST /events/:id/judges` | `name`, any `categories` | Adds a judge, and returns an `invitation` to pass on |
| `POST /events/:id/judges/:id/categories` | `categories` | Replaces the categories that a judge knows |
| `GET /events/:id/judges` | | Lists the judges |
| `POST /events/:id/judges/:id/invitation` | | Replaces a lost invitation or token, which stops working |
| `POST /events/:id/judges/:id/dropout` | | Drops a judge. Their token stops working, their scores stand, and their other seats go to other judges |
| `POST /events/:id/assignment` | `panel_size` | Assigns the panels |
| `GET /events/:id/progress` | | Lists the projects and judges, with counts of `scored`, `waiting` and `empty` seats, each panel's `experts`, and how many projects are `without_expert` |
| `GET /events/:id/standings` | | Lists each project's `rank`, `category`, `category_rank`, `average` and `is_complete` |

| For judges | Body | What it does |
|-|-|-|
| `POST /me/token` | | Swaps your invitation or token for a new `token`, which no organizer sees |
| `GET /me` | | Shows who you are |
| `GET /me/projects` | | Lists each competing project's title and entrants, so that you can spot conflicts |
| `POST /me/projects/:id/conflict` | `reason`, or `{}` | Declares a conflict |
| `GET /me/assignments` | | Lists your projects, their categories, and your scores for them |
| `POST /me/assignments/:id/score` | `score` | Submits a score, once |

A write that's retried under an `idempotency-key` header is only done once.

## How it decides

- **An assignment** has four aims, and never gives up any of an earlier one for a later one. It
  makes the workloads as even as possible, so the heaviest is as light as it can be, then the next,
  and so on. Then it leaves the fewest projects that have a category without an expert, gives
  experts the most seats, and moves the fewest seats.
- **An expert** on a project is a judge who has its category. Others may judge it too, so categories
  never cause a refusal or an empty seat.
- **Late changes** only fill empty seats, by the first three aims, so nobody loses a project that
  they're halfway through.
- **Assigning again** chooses the unscored seats anew, as you may want after adding a judge,
  changing categories or withdrawing a project, none of which passes a seat to another judge by
  itself. A seat may also pass between two judges who were already there, if the first three aims
  need that.
- **Scores** are whole numbers from 0 to 100. An average is the mean of the scores received, to two
  places with halves rounded up, and is null if there are none.
- **A conflict after scoring** sets that score aside. It stays on record unchanged, but no longer
  *counts*, and another judge takes the seat.
- **Ties** share a rank, as in 1, 2, 2, 4. A project that's still waiting is ranked by the scores it
  has, and marked incomplete. One with no score has no rank, and comes last. A category's ranks work
  in the same way, among its own projects.
- **A project is *competing* until it's withdrawn.** It's then left out of assignments, the
  standings, the progress and the judges' lists, but its organizer can still look it up.
- **Names, titles and entrants** match if they're the same with their spaces and punctuation left
  out, except that those keep two digits apart, as in Grades 1-2 and Grades 12. The marks U+00B4,
  U+02BC and U+0060, which people type for an apostrophe, count as punctuation. So does a #, unless
  it's straight after a letter, as in C#. Case, invisible characters and the dot on an i make no
  difference, but accents do. A category is always shown as it was added.
- **Events saved by an earlier version** keep all that they hold, even what would now be refused.
  There, a category's exact name picks it, and any other spelling gets 400 if it fits two, or has
  nothing left to compare.

## Refusals

A refused request changes nothing. Its reply has a code in `error`, and a `message`.

A bad value gets 400, with its `field`. That includes a category that the event doesn't have, and a
blank name. A judge's or a category's name needs more than punctuation, but an event's name, a title
and entrants only need more than spaces and invisible characters. A score or a conflict for a
withdrawn project gets 404. These get 409:

| When you | Code | It's refused if |
|-|-|-|
| Create or add anything | `too_many_events`, `too_many_projects`, `too_many_judges`, `too_many_categories` | It would pass one of the limits below. |
| Add a judge or a category | `name_taken` | The event already has one whose name matches. |
| Enter a project | `already_entered` | Its title and entrants match a competing project's, or a withdrawn one's that a judge has declared a conflict with. The category makes no difference, and `project_id` names the earlier project. |
| Assign panels | `panel_size_fixed` | The first assignment had another size. |
| Assign panels, drop a judge or enter a late project | `not_enough_judges` | Too few judges are free of conflicts to fill a panel. For a dropout, that's one that they've yet to score, and for a late project it's its own. `short_projects` lists the projects. |
| Change a project's category | `withdrawn` | The project is withdrawn. |
| Change a project's category | `category_locked` | It has had a score, even one that's been set aside. |
| Withdraw a project | `score_locked` | It has a score that counts, since no organizer may take one out of the results. |
| Invite a judge again, or change their categories | `dropped_out` | The judge has dropped out. |
| Invite a judge again | `has_scored` | The judge has a score that counts. |
| Submit a score | `score_locked` | You've already scored that project. |

If several of these apply, you get the first in the table. A 400 comes before them all.

## Limits

- A panel can have 10 judges, a text can have 200 characters, and an organizer can have 1,000
  events.
- An event can have 1,000 projects, 300 judges and 50 categories. Withdrawn projects count toward
  the 1,000, and dropouts count toward the 300.
- **Organizers are trusted to pass invitations on.** An organizer sees each invitation, and can
  issue a new one until its judge has a score that counts. Nothing stops them from using it
  themselves, and scoring in that judge's name.
- **An invitation or a token is never sent twice.** If that reply is lost, invite the judge again. A
  judge who loses their token after scoring is locked out, and has to be replaced as a dropout.
- **To stop a stolen token after a score, drop its owner.** If too few judges would remain, add one
  first. Whatever the thief has already submitted can't be undone.
- **The service only knows a judge by their name.** A judge who's added again under another name is
  a new judge to it. They have to declare their old conflicts again, and a conflict with each
  project that they'd scored, or they could score it twice.
- **Two people's names may match,** as Ann Ali and Anna Li do. One of them then needs an initial.
- **An event doesn't close.** A judge can still declare a conflict after the last score is in, which
  sets their score aside. To keep the results from changing, drop every judge at that point. Only a
  judge can declare their conflicts, so a dropout's scores stand, whatever comes out later.
- **Keep backups of the data folder.** A data file that's cut short, as by a bad copy, can open
  without its last scores.

## What's proved, and what's only tested

`stet prove` checks the proofs, and `stet test --scripts` runs the tests.

**These are proved of every route,** including any that's added later, and are also checked on every
change:
- In an assigned event, every competing project has a whole panel, unless no judge is left who could
  join it. A withdrawn project has no judges, and no seat waits for a dropout or an outsider.
- A conflict is never changed or removed, so its judge never sits on that panel.
- A score is never changed or removed. Only its judge's conflict can set it aside, with its true
  value. Once a project has had a score, its category never changes.
- Only a judge who has swapped their invitation can give their score or declare their conflict, and
  they can only score a seat that they hold. While they have a score that counts, nobody else can
  replace their token. Finding whether they have one is only tested.
- A new project never repeats one that's competing or has a conflict.
- A panel size, a withdrawal and a dropout are final. No event, project or judge is removed, and no
  judge moves to another event.
- Only its organizer can change an event, its projects or its judges, though its judges can change
  their own records and its panels.

**These are proved of the code behind particular routes:**
- An assignment, a dropout, a new project, a change to its category and a withdrawal are refused in
  the cases that the table of refusals gives, and are otherwise accepted, if they're valid and
  within the limits. `not_enough_judges` and `already_entered` give the right projects' ids.
- An assignment that's accepted fills every panel, and a late project gets a whole one. A change of
  category moves no seat, and a withdrawal changes no other project's panel.
- A score for a waiting seat is always accepted, and stored as it was given. A conflict with a
  competing project is always accepted too, and takes no other judge off a panel.
- Only its organizer can read an event's standings. They list each competing project once, in order,
  with the right average and ranks, and mark it complete exactly if its whole panel has scored.
- A judge's list of assignments has all of their seats and no others. Their list of projects doesn't
  depend on any other judge's seats, scores or conflicts.

**The four aims are checked whenever panels are chosen,** and a request that fails the check gets
500. It's proved that an assignment which passes is the best by those aims. It's only tested that
the check always passes, and that a late change stores the best panels.

**These are only tested:**
- A token signs in the right person, and a replaced one stops working.
- Each route checks its ids, category names and limits, and sends the right reply.
- The other routes show each person only what they may see, and none gives away a judge's score or
  the reason for their conflict.
- The right names match or count as blank, and no judge is added twice under one name.
- The progress report's counts are right, a judge's list has only competing projects, and rounding
  an average never makes a tie.
- The checks on every change never refuse a valid one, and adding a judge or a project, dropping a
  judge or changing their categories moves nobody else's seat.
- The server agrees with a plain model, survives crashes and races, and opens older data.
- The largest event is assigned within 3 seconds. test/run.stet checks that, and so does
  `slow/conflicts.py tmp/main`, which takes many minutes over hard patterns of conflicts.

The proofs take it as given who is signed in and which names match. They trust the library that
stores the data, and assume that only this program has written it. A request that's said to be
accepted could still panic (500) or run out of computing time (422), and then it saves nothing.
