// What the stone turns out to say.
import ../game
import ../stones/relic { Gloss }

pub view Translation() {
  <section aria-label="What it says">
    <header><h2>"What it says"</h2></header>
    <blockquote>
      for line, verse in game.relic.verses key line { <p style.--line={line}>{verse.english}</p> }
    </blockquote>
  </section>
  <section aria-label="Words in hiding">
    <header><h2>"Words in hiding"</h2></header>
    for index, pair in game.relic.hidden_words() key index {
      <p class="hiding"><Word gloss={pair.0}/>" hides in "<Word gloss={pair.1}/></p>
    }
  </section>
}

view Word(gloss: Gloss) {
  <span class="word"><span class="ancient">{gloss.word}</span>" “{gloss.meaning}”"</span>
}
