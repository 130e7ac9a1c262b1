import json

test "a survey visits every scene once" (seed: u32) {
  expect Survey(seed).order.sorted_by(scene => Int(scene)) == Scene.all
}

test "surveys differ in their order" { expect Survey(1).order != Survey(2).order }

test "each reading is filed under its own scene" (seed: u32) {
  var survey = Survey(seed)
  for stretch in 0..8 {
    expect survey.readings() is none
    survey.record(stretch, 10 * Int(survey.order[stretch]))
  }

  expect survey.readings() == some([0, 10, 20, 30, 40, 50, 60, 70])
}

test "a stretch that's recorded twice or out of turn is ignored" {
  var survey = Survey(7)
  survey.record(0, 12)
  survey.record(0, -30)
  survey.record(2, 5)
  expect survey.slopes == [12]
}

test "a saved survey reads back, unless its slopes or its scenes are impossible" {
  var survey = Survey(7)
  survey.record(0, -12)
  saved = json.encode(survey)
  expect json.try_decode<Survey>(saved) == survey
  expect json.try_decode<Survey>(saved.replace("[-12]", "[-1.2]")) is none
  expect json.try_decode<Survey>(saved.replace("[-12]", "[-81]")) is none
  expect json.try_decode<Survey>(saved.replace("all_left", "all_right")) is none
}
