import test_tabs { BrowserTab, css }
import ./helpers {
  close_readings, doubtful_readings, findings_shown, just_sure_readings, open_saved,
  sample_in_words, sample_readings, slight_readings, slight_tie_readings, survey_after, survey_of,
  tilted,
}
import ./pixels { Pixels, ring_tag_place, ring_tag_scale }
import ./round { Readings }
import ./survey { Survey }

with test_tabs

fn bar_percents(tab: BrowserTab) -> List<Int> {
  whole = tab.bounding_boxes(css(".bar"))[0].width
  tab.bounding_boxes(css(".bar div"))
    .map(bar => (100.0 * bar.width / whole).round().to_int_clamped())
}

test "the findings give each cue's pull, and keep the screen's tilt apart" {
  tab = open_saved(survey_after(8))
  expect tab.texts(css(".message > *"))
    == ["Tree trunks sway you most.", "You tipped the track 1.2° along with their lean."]
  expect tab.texts(css(".pulls span")) == ["Ridges", "Tree trunks", "Neighboring tracks"]
  expect tab.texts(css(".pulls b")) == ["0.3° along", "1.2° along", "0.5° against"]
  expect tab.texts(css(".strongest span")) == ["Tree trunks"]
  expect bar_percents(tab) == [25, 100, 41]
  expect tab.texts(css(".figures dd")) == ["0.1°", "1.3°", "0.7° right"]
}

test "a crooked screen and a habit of stopping short are blamed on no cue" {
  tab = open_saved(survey_of([[-30, -10, -30, -10, -30, -10, -30, -10]]))
  expect tab.is_visible("Nothing sways you.") and tab.count(css(".strongest")) == 0
  expect tab.is_visible("On average, no cue moved you by as much as a tenth of a degree.")
  expect tab.texts(css(".pulls b")) == ["no pull", "no pull", "no pull"]
  expect tab.texts(css(".figures dd")) == ["0.5°", "2.0°", "2.0° left"]
}

test "a pull of under four margins could be chance" {
  shown = findings_shown(open_saved(survey_of([doubtful_readings])))
  expect shown.message == [
    "Ridges may sway you most.",
    "You tipped the track 0.7° along with their lean. That is small beside the margin of error, so it could be chance.",
  ]
  expect shown.figures[0] == "0.2°"
}

test "a pull of exactly four margins gets no warning" {
  shown = findings_shown(open_saved(survey_of([just_sure_readings])))
  expect shown.message
    == ["Ridges sway you most.", "You tipped the track 0.8° along with their lean."]
  expect shown.figures[0] == "0.2°"
}

test "a cue that's too close behind puts the heading in doubt too" {
  shown = findings_shown(open_saved(survey_of([close_readings])))
  expect shown.message == [
    "Ridges may sway you most.",
    "You tipped the track 0.8° along with their lean. Tree trunks were too close behind to be sure.",
  ]
  expect shown.figures[0] == "0.2°"
}

test "readings with no scatter still have a margin of 0.1°" {
  shown = findings_shown(open_saved(survey_of([slight_readings])))
  expect shown.message == [
    "Ridges may sway you most.",
    "You tipped the track 0.1° along with their lean. That is small beside the margin of error, so it could be chance.",
  ]
  expect shown.figures[0] == "0.1°"
}

test "a tie could be chance too" {
  shown = findings_shown(open_saved(survey_of([slight_tie_readings])))
  expect shown.message == [
    "Ridges and tree trunks may sway you equally.",
    "Each of them moved your idea of level by 0.1°. That is small beside the margin of error, so it could be chance.",
  ]
  expect shown.figures[0] == "0.1°"
}

test "two rounds on screens that are crooked differently settle a doubt" {
  tab = open_saved(survey_of([doubtful_readings, tilted(doubtful_readings, -20)]))
  expect tab.is_visible("Your findings, from 2 rounds")
  expect tab.texts(css(".message > *"))
    == ["Ridges sway you most.", "You tipped the track 0.7° along with their lean."]
  expect tab.texts(css(".pulls b")) == ["0.7° along", "0.1° along", "no pull"]
  expect tab.texts(css(".figures dd")) == ["0.1°", "1.4°", "1.0° left"]
}

test "two rounds that disagree leave a cue too close behind" {
  tab = open_saved(survey_of([doubtful_readings, sample_readings]))
  expect tab.texts(css(".message > *")) == [
    "Tree trunks may sway you most.",
    "You tipped the track 0.7° along with their lean. Ridges were too close behind to be sure.",
  ]
  expect tab.texts(css(".pulls b")) == ["0.5° along", "0.7° along", "0.3° against"]
  expect tab.texts(css(".figures dd")) == ["0.2°", "1.0°", "0.4° right"]
}

test "with two rounds, both screens warn of a pull under three margins, before those are rounded" {
  (readings, pull, shown, is_chance): (Readings, Str, Str, Bool) = each(
    // These margins are about 0.151°, 0.151° and 0.121°.
    ([-12, 12, -10, 10, 0, 0, 2, -2], "0.6° along", "0.2°", false),
    ([-11, 11, -9, 9, -1, 1, 1, -1], "0.5° along", "0.2°", false),
    ([-7, 7, -7, 7, -1, 1, -1, 1], "0.3° along", "0.1°", true),
    // These are at the floor, and the second has no scatter at all.
    ([-6, 6, -6, 6, 0, 0, 0, 0], "0.3° along", "0.1°", false),
    ([-2, 2, -2, 2, 2, -2, 2, -2], "0.2° along", "0.1°", true),
  )
  tab = open_saved(survey_of([readings, readings]))
  expect tab.texts(css(".pulls b"))[0] == pull and tab.texts(css(".figures dd"))[0] == shown
  expect tab.is_visible(
    if is_chance { "Ridges may sway you most." } else { "Ridges sway you most." }
  )
  expect tab.has_text(css(".message"), "could be chance") == is_chance
  tab.click("Visit your hill")
  expect tab.is_visible(if is_chance { "Do they climb?" } else { "Watch them climb." })
}

test "a round is the main thing to do with either warning, until the survey is complete" {
  (a, b) = (doubtful_readings, sample_readings)
  (survey, offered): (Survey, List<Text>) = each(
    (survey_of([a]), ["Add a round", "Visit your hill"]),
    (survey_of([close_readings]), ["Add a round", "Visit your hill"]),
    (survey_of([b]), ["Visit your hill", "Add a round"]),
    (survey_of([[0; 8]]), ["Visit your hill", "Add a round"]),
    (survey_of([b], begun: [3]), ["Visit your hill", "Continue round 2"]),
    (
      survey_of(List.filled(4, slight_readings), begun: []),
      ["Continue round 5", "Visit your hill"],
    ),
    (survey_of(List.filled(5, slight_readings)), ["Visit your hill", "Your survey is complete."]),
  )
  tab = open_saved(survey)
  if not survey.latest().is_finished() { tab.click("Back to findings") }
  expect tab.texts(css(".primary")) == offered[..1]
  expect tab.texts(css(".choices > *")) == [offered[1], "Survey again"]
}

test "every stretch in the ring has a tag, and a screen reader gets the readings too" {
  tab = open_saved(survey_after(8))
  for stretch in 0..8 {
    expect Pixels(tab).has_tag(ring_tag_place(stretch), scale: ring_tag_scale)
  }

  expect tab.name_of(css("canvas")).ends_with(": {sample_in_words}")
}

test "a new survey replaces the readings only once that's confirmed" {
  tab = open_saved(survey_after(8))
  tab.click("Survey again")
  tab.click("Cancel")
  expect tab.is_visible("Tree trunks sway you most.")

  tab.click("Survey again")
  tab.click("Start over")
  expect tab.is_visible("Stretch 1 of 8")
  expect (tab.stored(:local, "survey") else "").contains(`"slopes":[]`)
}
