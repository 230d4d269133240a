import json

test "a workspace from before there were targets gets the usual four, and keeps the rest" {
  text = `{"drafts":[{"name":"Hiver","clauses":[]}],"chosen":0,"morning":"storm","seed":7}`
  expect json.decode<Workspace>(text) == Workspace {
    drafts: [Draft { name: "Hiver", clauses: [] }],
    morning_kind: :storm,
    morning_number: 7,
  }

  expect json.decode<Workspace>(text).targets == usual_targets
}

test "a workspace is saved under the names that it has always had" {
  workspace = Workspace {
    drafts: [Draft { name: "Hiver", clauses: [], last_resort: 90 }],
    morning_kind: :storm,
    morning_number: 7,
    team: usual_team[..1],
    targets: [:overwork(3)],
  }

  expect json.encode(workspace)
    == `{"drafts":[{"name":"Hiver","clauses":[],"last_resort":90}],"chosen":0,"morning":"storm","seed":7,"team":[{"name":"Hazel","home":"dawson_city","languages":["english"],"skills":{"billing":"basic","claims":"specialist","roadside":"basic"},"line":"satellite"}],"targets":[{"overwork":3}]}`
}

test "any targets read back as they were saved" (targets: Targets) {
  expect json.decode<Workspace>(json.encode(Workspace { targets })).targets == targets
}

test "targets that were all removed stay gone" {
  expect json.decode<Workspace>(json.encode(Workspace { targets: [] })).targets.is_empty()
}

fn reads(target: Str, copies: Int = 1) -> Bool {
  listed = List.filled(copies, target).join(",")
  json.try_decode<Workspace>(`{"targets":[` + listed + "]}") is not none
}

fn in_time(percent: Str, wait: Str) -> Text {
  `{"calls":{"percent":` + percent + `,"counted":{"in_time":` + wait + "}}}"
}

test "a saved target that's out of range isn't read, and nor is a ninth" {
  expect reads(in_time("0", "0")) and reads(in_time("100", "600"))
  expect ["-1", "101", "7.5"].all(percent => not reads(in_time(percent, "120")))
  expect ["-5", "122", "605"].all(wait => not reads(in_time("70", wait)))
  expect reads(`{"overwork":0}`) and reads(`{"overwork":20}`, copies: 8)
  expect not reads(`{"overwork":21}`) and not reads(`{"overwork":20}`, copies: 9)
}

fn with_last_resort(wait: Str) -> Workspace? {
  json.try_decode<Workspace>(
    `{"drafts":[{"name":"Hiver","clauses":[],"last_resort":` + wait + "}]}"
  )
}

test "a saved last resort is read just if it's one that can be set" {
  expect [0, 95, 300].all(wait => with_last_resort("{wait}")?.drafts[0].last_resort == wait)
  expect ["-5", "92", "305"].all(wait => with_last_resort(wait) is none)
}
