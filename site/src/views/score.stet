import icons { Icon }
import widgets/dialog
import ../game

pub view Laurels(count: Int) {
  <span class="laurels" role="img" aria-label="{count} of 3 laurels">
    for leaf in 0..3 {
      <span class.earned={leaf < count}><Icon name={icons.leaf}/></span>
    }
  </span>
}

pub view Score() {
  <footer>
    <Laurels count={game.allowance.laurels(game.cost)}/>
    <p id="allowance" class="aside">
      "Three laurels for up to {game.allowance.for_three} questions, and two for up to {game.allowance.for_two}."
    </p>
    <button
      class="ghost icon"
      aria-label="Start this stone over"
      data-tip="Start this stone over"
      on.click={await offer_to_start_over()}
    >
      <Icon name={icons.rotate_ccw}/>
    </button>
  </footer>
}

fn offer_to_start_over() {
  is_sure = await dialog.confirm(
    "Start this stone over?",
    detail: "Its words, marks, answers and laurels will be wiped.",
    accept: "Start over",
    decline: "Keep my notes",
    is_destructive: true,
  )
  if is_sure { game.start_over() }
}
