// The routes that add judges, and give them their categories and their tokens.
//
// An organizer never sees a judge's token, since they could then set that judge's scores aside.
// They get an invitation to pass on, which the judge swaps for a token.
import codec
import error
import json { Json }
import server/auth
import server/http { Created, Reply, Request, Response, SignedIn, Staff }
import server/saved_state { Author, Tx }
import server/verbs { Verbs }
import ./access
import ./categories
import ./new_names { ComparableName }
import ./panels
import ./state { database, Judge, JudgeStatus, Name, State }

const max_judges = 300  // in each event

// A body that lists all of an event's categories can take 12 bytes for each character, if they're
// escaped.
const max_body = 131_072

pub fn add_routes(edit router: http.Router<Text>) {
  router.with(http.Options { max_body }, group => {
    group.write("POST /events/:event_id/judges", add)
    group.write("POST /events/:event_id/judges/:judge_id/categories", set_categories)
  })

  router.read("GET /events/:event_id/judges", list)
  router.write("POST /events/:event_id/judges/:judge_id/invitation", invite_again)
  router.write("POST /me/token", renew_token)
  router.read("GET /me", show_me)
}

data NewJudge is Json { name: ComparableName, categories: List<Text> = [] }
data NewCategories is Json { categories: List<Text> }
pub data JudgeView is Json { id: Text, name: Text, status: JudgeStatus, categories: List<Name> }
data JudgeList is Json { judges: List<JudgeView> }
data Me is Json { id: Text, name: Text, event: Text }

pub fn view(id: Str, judge: Judge) -> JudgeView {
  JudgeView { id, name: judge.name, status: judge.status, categories: judge.categories }
}

fn refuse_dropout(judge: Judge) {
  if judge.status is :dropped_out {
    fail error.conflict("This judge has dropped out.", code: "dropped_out")
  }
}

// Makes a new invitation or token. In one change, `save` stores its hash with a judge, and returns
// their id. The reply shows that judge, with the secret in `field`.
inline fn issue_token(
  caller: any Author,
  request: Request,
  field: Literal,
  save: pure fn(edit State, edit Tx, Text) -> Text fails error.Error,
) -> Response {
  token = auth.new_token()
  response = database.write(request, caller, (state, tx) => {
    id = save(edit state, edit tx, codec.hex(token.hash))
    Created(view(id, state.judge(id))).respond()
  })

  response.with_token(field, token)
}

fn add(caller: Staff<Text>, request: Request, event_id: Str, new: NewJudge) -> Response {
  issue_token(caller, request, "invitation", (state, tx, token_hash) => {
    known = categories.all_named(access.own_event(state, tx.user_id, event_id), new.categories)
    if state.judges.count_by(it => it.event, event_id) >= max_judges {
      fail error.conflict("An event can have {max_judges} judges.", code: "too_many_judges")
    }

    if state.judges_named(event_id, new.name) > 0 {
      fail error.conflict("This event already has a judge of that name.", code: "name_taken")
    }

    id = tx.new_id()
    state.judges.insert(id, Judge { event_id, name: new.name, token_hash, categories: known })
    _ = panels.fill_empty_seats(edit state, event_id)
    id
  })
}

fn list(caller: Staff<Text>, request: Request, event_id: Str) -> JudgeList {
  database.read(request, state => {
    _ = access.own_event(state, caller.id, event_id)
    JudgeList { judges: state.judges_of(event_id).map(((id, judge)) => view(id, judge)) }
  })
}

fn set_categories(
  caller: Staff<Text>,
  request: Request,
  event_id: Str,
  judge_id: Str,
  new: NewCategories,
) -> Response {
  database.write(request, caller, (state, tx) => {
    var judge = access.own_judge(state, tx.user_id, event_id, judge_id)
    judge.categories = categories.all_named(state.event(event_id), new.categories)
    refuse_dropout(judge)
    state.judges.put(judge_id, judge)
    http.json_of(200, view(judge_id, judge))
  })
}

// For a judge who has lost their invitation or their token, which then stops working.
fn invite_again(caller: Staff<Text>, request: Request, event_id: Str, judge_id: Str) -> Response {
  issue_token(caller, request, "invitation", (state, tx, token_hash) => {
    judge = access.own_judge(state, tx.user_id, event_id, judge_id)
    refuse_dropout(judge)
    if state.scored_count(judge_id) > 0 {
      fail error.conflict("Only this judge can replace their token now.", code: "has_scored")
    }

    state.judges.put(judge_id, Judge { ..judge, status: :invited, token_hash })
    judge_id
  })
}

// Swaps the caller's invitation or token for a new token.
fn renew_token(caller: SignedIn<Text>, request: Request) -> Response {
  issue_token(caller, request, "token", (state, tx, token_hash) => {
    judge = access.invited_or_joined(state, tx.user_id, tx.role)
    state.judges.put(tx.user_id, Judge { ..judge, status: :joined, token_hash })
    tx.user_id
  })
}

fn show_me(caller: SignedIn<Text>, request: Request) -> Me {
  database.read(request, state => {
    judge = access.joined_judge(state, caller.id, caller.role)
    Me { id: caller.id, name: judge.name, event: state.event(judge.event_id).name }
  })
}
