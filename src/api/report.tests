// The producers' report.
import json
import keys { KeyChecks }
import server/scenarios
import ../report { Report }
import ./sample_games { cove, fork, hundred_profiles, lighthouse, set_up }
import ./service { add_user, put_profile, put_test, with_server }

with scenarios
with Keys, KeyChecks = service.secrets()

test "a producer sees who is blocked where, and the best fix works when it's made" {
  with_server(() => {
    ann = add_user("ann").client
    (game, build) = set_up(ann, lighthouse)
    expect ann.get("{build}/report").body
      == `{"profiles":[],"fixes":[],"unknown_scenes":[{"scene":"race","on_routes":0}]}`

    expect put_profile(ann, game, "deaf", `{"reading":2,"sight":2}`).status() == 204
    expect put_profile(ann, game, "deaf-child", `{"reading":1,"sight":2}`).status() == 204
    expect put_profile(ann, game, "deafblind", `{"reading":2}`).status() == 204
    report = ann.get("{build}/report?fixes=1")
    expect report.json_at("profiles.0") == `{"profile":"deaf","verdict":"can_finish"}`
    expect report.text_at("profiles.2.first_blocking_scene") == "lamp"
    expect report.int_at("fixes.size") == 1 and report.text_at("fixes.0.kind") == "drop_demand"
    expect report.text_at("fixes.0.scene") == "bell"
      and report.text_at("fixes.0.ability") == "hearing"
    expect report.json_at("fixes.0.would_finish") == `["deaf-child","deafblind"]`
    expect ann.get("{build}/report?fixes=-1").status() == 400

    expect put_test(ann, build, "bell").status() == 204
    after = ann.get("{build}/report")
    expect [0, 1, 2].all(at => after.text_at("profiles.{at}.verdict") == "can_finish")
    expect after.json_at("fixes") == "[]"
  })
}

test "the report and the roadmap list profiles by the bytes of their names" {
  with_server(() => {
    pia = add_user("pia").client
    (game, build) = set_up(pia, cove)
    for name in ["p2", "p_1", "p10", "p.1", "p-1"] {
      expect put_profile(pia, game, name, `{}`).status() == 204
    }

    in_order: List<Text> = ["p-1", "p.1", "p10", "p2", "p_1"]
    report = json.decode<Report>(pia.get("{build}/report?fixes=0").body)
    expect report.fixes.is_empty() and report.profiles.map(each => each.profile) == in_order
    for standing in report.profiles {
      expect standing.verdict == :blocked and standing.first_blocking_scene == some("bell")
    }

    roadmap = pia.get("{build}/roadmap")
    expect roadmap.int_at("steps.size") == 1 and roadmap.text_at("steps.0.for") == "p-1"
    expect roadmap.json_at("steps.0.would_finish") == json.encode(in_order)
  })
}

test "the report begins with the fixes that unblock the most profiles, even if none would finish" {
  with_server(() => {
    pia = add_user("pia").client
    (_, build) = set_up(pia, fork)
    fixes = json.decode<Report>(pia.get("{build}/report").body).fixes
    expect fixes.size == 20
    expect fixes[..4].map(fix => "{fix.kind} {fix.scene else "*"} {fix.ability else "*"}") == [
      "drop_demand bell hearing",
      "skip_scene bell *",
      "drop_everywhere * hearing",
      "drop_demand s0 a0",
    ]
    expect fixes[..3].all(fix => fix.would_be_unknown == hundred_profiles)
  })
}
