// What the stone turns out to say.
import ../stones/relic { Gloss, Relic }

pub view Translation(relic: Relic) {
  <section aria-label="What it says">
    <header><h2>"What it says"</h2></header>
    <blockquote>
      for line, verse in relic.verses key line { <p style.--line={line}>{verse.english}</p> }
    </blockquote>
  </section>
  <section aria-label="Words in hiding">
    <header><h2>"Words in hiding"</h2></header>
    for index, pair in relic.hidden_words() key index {
      <p class="hiding"><Word gloss={pair.0}/>" hides in "<Word gloss={pair.1}/></p>
    }
  </section>
}

view Word(gloss: Gloss) {
  <span class="word"><span class="ancient">{gloss.word}</span>" “{gloss.meaning}”"</span>
}
