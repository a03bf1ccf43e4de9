import ../fixtures { listing }
import ../stones/gallery
import ../stones/quarry
import ../stones/relic { Relic }

fn expect_no_doubts(relic: Relic) {
  notes = listing(relic.words())
  survey = Survey(notes, relic.stone)
  for word in notes.pencil.words() {
    expect not survey.evidence_on(word).is_against()
    expect survey.spacing.uses_of(word) == relic.words().count(other => other == word)
  }
}

test "no note casts doubt on a player who has listed just the real words" {
  expect_no_doubts(gallery.relics()[each(0..gallery.relics().size)])
}

test "nor does one in the quarry" (number: Int) { expect_no_doubts(quarry.dig_up(number)) }
