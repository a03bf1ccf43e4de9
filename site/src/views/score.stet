import icons { Icon }
import ../game

pub view Laurels(count: Int) {
  <span class="laurels" role="img" aria-label="{count} of 3 laurels">
    for leaf in 0..3 {
      <span class.earned={leaf < count}><Icon name={icons.leaf}/></span>
    }
  </span>
}

pub view Score() {
  <footer>
    <Laurels count={game.allowance.laurels(game.cost)}/>
    <p id="allowance" class="aside">
      "Three laurels for up to {game.allowance.for_three} questions, and two for up to {game.allowance.for_two}."
    </p>
  </footer>
}
