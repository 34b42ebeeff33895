import random
import ./game { Levels }
import ./model { World }
import ./samples { player }

// Checks all that has to hold of a work list, even one that's cut short, and returns it.
fn checked_list(world: World, abilities: Levels) -> WorkList {
  listed = list_for(world.joined(), Player { abilities })
  dropped = listed.work.map(entry => (entry.scene, entry.ability))
  expect listed.after == finding.find(world.without(dropped).joined(), Player { abilities })
  expect listed.after.verdict is not :blocked
  expect listed.after.cut_short is none or listed.cut_short == some(true)

  route = listed.after.route.map(visit => visit.scene)
  settings = world.options.filter(option => listed.after.settings.has(option.name))
  expect model.may_recommend(settings, abilities)
  expect dropped == world.in_the_way(route, abilities, settings)
  for visit in listed.after.route {
    expect (visit.status is :passable) == world.tested.has(visit.scene)
  }

  for entry in listed.work {
    expect entry.demanded == world.tested[entry.scene][entry.ability]
    expect entry.player_has == (abilities.get(entry.ability) else 0)
    expect listed.after.route.any(
      visit => visit.scene == entry.scene and visit.chapter == entry.chapter
    )
  }

  listed
}

test "a work list agrees with trying every choice of options on every route" (seed: u64) {
  var rng = random.new(seed)
  for world in [model.some_world(edit rng), model.some_tangle(edit rng)] {
    abilities = model.some_levels(edit rng, 3)
    listed = checked_list(world, abilities)
    untested = world.untested_in(listed.after.route.map(visit => visit.scene))
    expect (listed.work.size, untested) == world.least_work(abilities) and listed.cut_short is none
  }
}

test "a list that's cut short has nothing that its own route and settings do without" (seed: u64) {
  set_time_limit(120s)
  var rng = random.new(seed), world = model.some_half_tested_game(edit rng)
  for chapter in world.chapters {
    for scene in chapter.scenes.filter(each => not world.tested.has(each.name)) {
      demanded = List.filled_by(3, _ => world.options[rng.below(world.options.size)].name)
      world.tested[scene.name] = Map.of(demanded, ability => (ability, 1))
    }
  }

  _ = checked_list(world, Levels())
}

test "a player who isn't blocked has no work, however hard their route is to settle" (seed: u64) {
  set_time_limit(120s)
  var rng = random.new(seed)
  listed = checked_list(model.some_half_tested_game(edit rng), Levels())
  expect listed.work.is_empty() and listed.cut_short == listed.after.cut_short
}

test "forty scenes with a pair of rivals each need one demand dropped from each" {
  listed = list_for(samples.rival_pairs(40), player([]))
  expect listed.work.map(entry => entry.scene) == List.filled_by(40, number => "s{number}")
  expect listed.after.verdict == :can_finish and listed.cut_short == some(true)
}

// In a web like this, a check often finds better settings than a search that was cut short did.
test "a list is shortened until a check of the eased build needs all of it" {
  set_time_limit(120s)
  var rng = random.new(1), shortened = 0
  for _ in 0..20 {
    world = model.some_web_of_rivals(edit rng)
    listed = checked_list(world, Levels())
    if 0 < listed.work.size < shortest.find(world.joined(), player([])).demands.size {
      shortened += 1
    }
  }

  expect shortened > 0
}
