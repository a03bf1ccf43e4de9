// Which stone is in play. The address says so by its number, as in "?stone=3".
import router
import ./rules/shelf { StoneNumber }
import ./saving

// The gallery's stones come before it. Links depend on this, so the gallery can't grow.
const first_quarry_number: StoneNumber = 8

pub live stone_number = number_in_address() else saving.shelf.last_played
pub live next_number: StoneNumber = StoneNumber.of(@stone_number + 1) else first_quarry_number
pub live is_in_quarry = @stone_number >= first_quarry_number
pub live quarry_number = saving.shelf.last_quarried else first_quarry_number

// Once the address names the stone, it can be sent to a friend, and play in another tab can't swap
// the stone in this one.
task name_the_stone {
  run while number_in_address() is none

  router.replace("?stone={@stone_number}")
}

fn number_in_address() -> StoneNumber? { StoneNumber.of(try router.query("stone")?.to_int()) }
