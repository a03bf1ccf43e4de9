// A link to each stone of the gallery, and one to the quarry.
import icons { Icon }
import ../address
import ../drawing/slab { emblem_icon }
import ../game { Exhibit }
import ./workshop { focus_workshop }

pub view StoneLinks() {
  <nav aria-label="Stones">
    for index, exhibit in game.exhibits key index {
      <StoneLink number={index + 1} exhibit={exhibit}/>
    }
    <a
      href="?stone={address.quarry_number}"
      aria-label="The Quarry"
      data-tip="The Quarry: stones without end"
      aria-current={if address.is_in_quarry { "page" }}
      on.click={focus_workshop()}
    >
      <Icon name={icons.pickaxe}/>
    </a>
  </nav>
}

view StoneLink(number: Int, exhibit: Exhibit) {
  live laurels = exhibit.laurels
  live name = if @laurels > 0 { "{exhibit.title}, {@laurels} of 3 laurels" } else { exhibit.title }

  <a
    href="?stone={number}"
    class="rock-{exhibit.look.rock.name}"
    class.read={@laurels > 0}
    aria-label={@name}
    data-tip={@name}
    aria-current={if number == address.stone_number { "page" }}
    on.click={focus_workshop()}
  >
    <Icon name={emblem_icon(exhibit.look.emblem)}/>
    <span class="pips">{"•".repeat(@laurels)}</span>
  </a>
}
