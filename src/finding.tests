import ./samples { build, option, player, scene, untested }

fn barriers(finding: Finding) -> List<Barrier> {
  (finding.first_blocking_scene else panic("nothing blocks the player")).barriers
}

test "a route shows which of its scenes are passable, unknown and blocked" {
  scenes = [scene("dock", []), untested("cave"), scene("bell", [("hearing", 2)]), untested("lamp")]
  finding = find(build(scenes), player([("hearing", 1)]))
  expect finding.route.map(step => step.status) == [:passable, :unknown, :blocked]
  expect finding.unknown_scenes == ["cave", "lamp"]
  expect barriers(finding)
    == [Barrier { ability: "hearing", demanded: 2, player_has: 1, options: [] }]
}

test "a barrier says what its option would demand" {
  noisy =
    build([scene("bell", [("hearing", 1)])], [option("captions", "hearing", [("reading", 2)])])
  expect barriers(find(noisy, player([])))[0].options
    == [RuledOut { option: "captions", demands_too_much: ["reading"], clashes_with: [] }]
}

test "a barrier says which setting its option clashes with" {
  scenes = [scene("bell", [("hearing", 1)]), scene("fog", [("sight", 1)])]
  options = [option("captions", "hearing"), option("zoom", "sight", excludes: ["captions"])]
  finding = find(build(scenes, options), player([]))
  expect finding.settings == ["captions"]
  expect barriers(finding)[0].options
    == [RuledOut { option: "zoom", demands_too_much: [], clashes_with: ["captions"] }]
}

test "two demands of one scene are both barriers if their options are rivals" {
  options = [option("captions", "hearing"), option("zoom", "sight", excludes: ["captions"])]
  finding = find(build([scene("storm", [("sight", 1), ("hearing", 1)])], options), player([]))
  expect barriers(finding).map(barrier => barrier.options[0].clashes_with)
    == [["zoom"], ["captions"]]
}

test "a demand that a usable option replaces isn't listed as a barrier" {
  stormy = build([scene("storm", [("sight", 1), ("hearing", 1)])], [option("captions", "hearing")])
  expect barriers(find(stormy, player([]))).map(barrier => barrier.ability) == ["sight"]
}
