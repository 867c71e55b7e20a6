import ./state { Published, Upload }

// A race between requests seldom lands between planning and saving, so these make that happen.

fn planned_for_art() -> (State, Plan) {
  var before = State {}
  before.uploads.insert("art", Upload { version: "a".repeat(64), files: [] })
  (before, planning.plan(before, ["art"], before.layer_limit, regroup: false))
}

fn refusal(now: State, plan: Plan, sets_limit: Bool, regroup: Bool = false) -> Text? {
  publication = Publication {
    setups: ["art"],
    layer_limit: if sets_limit { plan.limit } else { none },
    regroup,
  }

  check_still_applies(now, publication, plan) catch e { return e.client_code() }
  none
}

test "a plan doesn't undo a change to the limit, unless it was asked to set one" {
  var (now, plan) = planned_for_art()
  expect refusal(now, plan, sets_limit: false) is none
  now.layer_limit = each(1, 9)
  expect refusal(now, plan, sets_limit: false) == "limit_changed"
  expect refusal(now, plan, sets_limit: true) is none
}

test "a plan is refused if its setup has been uploaded again or removed" {
  var (now, plan) = planned_for_art()
  now.uploads.put("art", Upload { version: "b".repeat(64), files: [] })
  expect refusal(now, plan, sets_limit: false) == "setup_changed"
  now.uploads.remove("art")
  expect refusal(now, plan, sets_limit: false) == "setup_changed"
}

test "a plan is refused if its setup's files differ, even under the same version" {
  var (now, plan) = planned_for_art()
  now.uploads.put("art", Upload { version: "a".repeat(64), files: [0] })
  expect refusal(now, plan, sets_limit: false) == "setup_changed"
}

test "a plan is refused if another has given its setup other layers that are up to date" {
  var (now, plan) = planned_for_art()
  now.published.put("art", Published { version: "a".repeat(64), layers: ["c".repeat(64)] })
  expect refusal(now, plan, sets_limit: false) == "setup_changed"
  expect refusal(now, plan, sets_limit: false, regroup: true) is none
}

test "a plan that's sent twice at once is accepted twice" {
  var (now, plan) = planned_for_art()
  plan.save(edit now, ["art"])
  expect refusal(now, plan, sets_limit: false) is none
}
