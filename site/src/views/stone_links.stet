// A link to each stone of the gallery, and one to the quarry.
import icons { Icon }
import ../drawing/slab { emblem_icon }
import ../game
import ../stones/gallery
import ../stones/relic { Relic }

pub view StoneLinks() {
  <nav aria-label="Stones">
    for index, relic in gallery.relics key index { <StoneLink number={index + 1} relic={relic}/> }
    <a
      href="?stone={game.quarry_number}"
      aria-label="The Quarry"
      data-tip="The Quarry: stones without end"
      aria-current={if game.is_in_quarry { "page" }}
    >
      <Icon name={icons.pickaxe}/>
    </a>
  </nav>
}

view StoneLink(number: Int, relic: Relic) {
  live laurels = game.laurels_for(relic.stone)
  live name = if @laurels > 0 { "{relic.title}, {@laurels} of 3 laurels" } else { relic.title }

  <a
    href="?stone={number}"
    class="rock-{relic.look.rock.name}"
    class.read={@laurels > 0}
    aria-label={@name}
    data-tip={@name}
    aria-current={if number == game.number { "page" }}
  >
    <Icon name={emblem_icon(relic.look.emblem)}/>
    <span class="pips">{"•".repeat(@laurels)}</span>
  </a>
}
