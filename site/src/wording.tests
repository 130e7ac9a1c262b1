import ./scene { PerCue }

fn pulled(ridges: Slope, trunks: Slope, tracks: Slope) -> Eye {
  Eye { pull: PerCue { ridges, trunks, tracks }, offset: 0 }
}

expect verdict(-1) == "The wagon rolls left."
expect verdict_detail(14) == "The track runs 1.4° downhill to the right. The goat noticed."

expect finding(pulled(0, 0, 0), 1) == "Nothing sways you."
expect finding(pulled(1, 0, -4), 1) == "Neighboring tracks sway you most."
expect finding(pulled(5, -5, 2), 1) == "Ridges and tree trunks sway you equally."
expect finding(pulled(4, 4, 4), 1) == "All three sway you equally."

expect finding(pulled(1, 0, -2), 1) == "Neighboring tracks may sway you most."
expect finding(pulled(5, -5, 4), 1) == "Ridges and tree trunks may sway you equally."
expect finding(pulled(3, 3, 3), 1) == "All three may sway you equally."

test "a finding says which way the pull goes, and how sure it is" {
  expect finding_detail(pulled(-12, 3, 0), 2) == "You tipped the track 1.2° against their lean."
  expect finding_detail(pulled(5, -5, 2), 1) == "Each of them moved your idea of level by 0.5°."
  expect finding_detail(pulled(12, 3, -10), 2)
    == "You tipped the track 1.2° along with their lean. Neighboring tracks were too close behind to be sure."
  expect finding_detail(pulled(12, 0, 0), 7)
    == "You tipped the track 1.2° along with their lean. That is small beside the margin of error, so it could be chance."
}
