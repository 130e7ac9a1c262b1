import json

test "a round visits every scene once" (seed: u32) {
  expect Round(seed).order.sorted_by(scene => Int(scene)) == Scene.all
}

test "rounds differ in their order" { expect Round(1).order != Round(2).order }

test "each reading comes out under its own scene" (seed: u32) {
  var round = Round(seed)
  for stretch in 0..8 {
    expect round.by_scene() is none
    round.record(stretch, 10 * Int(round.order[stretch]))
  }

  expect round.by_scene() is none
  round.finish()
  expect round.by_scene() == some([0, 10, 20, 30, 40, 50, 60, 70])
}

test "the last reading is pending only while the round has its slip" {
  var round = Round(7)
  for stretch in 0..8 { round.record(stretch, 80) }
  round.record(7, 5)
  expect round.slopes() == List.filled(8, 80) and not round.is_finished()
  round.take_back()
  round.record(7, 5)
  expect round.filed == List.filled(7, 80) + [5] and round.is_finished()
}

test "a stretch that's recorded twice or out of turn is ignored" {
  var round = Round(7)
  round.record(0, 12)
  round.record(0, -30)
  round.record(2, 5)
  expect round.filed == [12]
}

test "a saved round reads back, unless its slopes or its scenes are impossible" {
  var round = Round(7)
  round.record(0, -12)
  saved = json.encode(round)
  expect json.try_decode<Round>(saved) == round
  expect json.try_decode<Round>(saved.replace("[-12]", "[-1.2]")) is none
  expect json.try_decode<Round>(saved.replace("[-12]", "[-81]")) is none
  expect json.try_decode<Round>(saved.replace("[-12]", `[-12],"pending":3`)) is none
  expect json.try_decode<Round>(saved.replace("all_left", "all_right")) is none
}

// A full storage still takes a text that's shorter than the one that it replaces.
test "a used slip is saved, in less room than the reading took" {
  var round = Round(7)
  round.record(0, 0)
  before = json.encode(round)
  round.take_back()
  expect json.try_decode<Round>(json.encode(round))?.is_slip_used == true
  expect json.encode(round).size < before.size
}

test "a pending reading is saved, and takes less room once it's kept or taken back" {
  var round = Round(7)
  for stretch in 0..8 { round.record(stretch, 0) }
  before = json.encode(round)
  expect json.try_decode<Round>(before) == round
  if each(true, false) { round.finish() } else { round.take_back() }
  expect json.encode(round).size < before.size
}

test "a save calls the filed readings its slopes, and keeps a pending one apart from them" {
  var round = Round(7)
  for stretch in 0..8 { round.record(stretch, stretch) }
  expect json.encode(round).ends_with(`"slopes":[0,1,2,3,4,5,6],"is_slip_used":false,"pending":7}`)
  round.finish()
  expect json.encode(round).ends_with(`"slopes":[0,1,2,3,4,5,6,7],"is_slip_used":false}`)
}
