// The seven stones that were written by hand, from the easiest to the hardest. This file spoils
// them.
import ./relic { Gloss, Look, Relic, Verse }

// These are made while the page is built, so a stone that breaks a rule stops the build.
const carved: List<Relic> = [
  doorstep(), well(), small_grave(), curse(), harbor(), sundial(), stele(),
]

// This is a function because package.stet can limit who calls one, but not who reads a constant.
pub fn relics() -> [Relic] { carved }

// A glossary is written "meaning=word meaning=word". Each line is the meanings of its words, in
// order, and then a translation.
fn verses(glossary: Str, lines: [(Str, Str)]) -> List<Verse> {
  lines.map(((meanings, english)) => Verse {
    glosses: meanings.words().list().map(meaning => look_up(glossary, meaning)),
    english,
  })
}

fn look_up(glossary: Str, meaning: Str) -> Gloss {
  for entry in glossary.words() {
    if entry.strip_prefix("{meaning}=") is some(word) { return Gloss { word, meaning } }
  }

  panic("the glossary has no word for {meaning}")
}

fn doorstep() -> Relic {
  glossary = "come=tor stranger=selami eat=kun friend=ami"
  poem = verses(glossary, [
    ("come stranger", "Come in, stranger."),
    ("eat stranger", "Eat with us, stranger."),
    ("eat friend", "Eat some more, friend."),
    ("friend come", "Friend, come again."),
  ])
  look = Look { rock: :sandstone, shape: :slab, emblem: :door }
  Relic("The Doorstep", "From the door of an inn, worn smooth by feet.", look, poem)
}

fn well() -> Relic {
  glossary = "rain=lu feed=kir well=talu village=mesta thank=onke"
  poem = verses(glossary, [
    ("rain feed well", "The rain feeds the well."),
    ("well feed village", "The well feeds the village."),
    ("village thank well", "The village thanks the well."),
    ("well thank rain", "The well thanks the rain."),
  ])
  look = Look { rock: :greenstone, shape: :arch, emblem: :drops }
  Relic("The Well", "Set over a well that still has water in it.", look, poem)
}

fn small_grave() -> Relic {
  glossary = "I=na call=rin dog=arbo come=nesi good=bo sleep=esha"
  poem = verses(glossary, [
    ("I call dog come", "I called, and my dog came."),
    ("good dog", "Good dog."),
    ("I call dog sleep", "Now I call, and my dog sleeps."),
    ("sleep good dog", "Sleep on, good dog."),
    ("I come", "This time, I will come to you."),
  ])
  look = Look { rock: :marble, shape: :gable, emblem: :paw }
  Relic("The Small Grave", "Knee high, at the edge of a sheep pasture.", look, poem)
}

fn curse() -> Relic {
  glossary = "thief=gazik has=am my=ut cloak=mutga flea=zik bite=kamu keep=tika"
  poem = verses(glossary, [
    ("thief has my cloak", "A thief has my cloak."),
    ("my cloak has flea", "My cloak has fleas."),
    ("bite flea bite", "Bite, fleas, bite!"),
    ("thief keep cloak", "Thief, you may keep the cloak."),
    ("keep flea", "Keep the fleas too."),
  ])
  look = Look { rock: :clay, shape: :broken, emblem: :flea }
  Relic("The Bathhouse Curse", "Cut in a temper, and thrown down a drain.", look, poem)
}

fn harbor() -> Relic {
  glossary = "sea=ola take=vem ship=molan son=ni mother=emani watch=sil lamp=anve bring=lasi"
  poem = verses(glossary, [
    ("sea take ship", "The sea took the ship."),
    ("ship take son", "The ship took the son."),
    ("mother watch lamp", "The mother watches the lamp."),
    ("lamp watch sea", "The lamp watches the sea."),
    ("sea bring ship", "Sea, bring back the ship."),
    ("ship bring mother son", "Ship, bring a mother her son."),
  ])
  look = Look { rock: :granite, shape: :arch, emblem: :ship }
  Relic("The Harbor Lamp", "From the end of a sea wall. There is soot on the back.", look, poem)
}

fn sundial() -> Relic {
  glossary = "sun=ra move=dor shadow=umet count=ipa hour=met you=adu gold=orap buy=tum no=ne"
  poem = verses(glossary, [
    ("sun move shadow", "The sun moves the shadow."),
    ("shadow count hour", "The shadow counts the hours."),
    ("hour move you", "The hours move you along,"),
    ("you count gold", "and you count your gold."),
    ("gold buy no hour", "Gold will buy no hour."),
    ("no gold buy sun", "No gold will buy the sun."),
  ])
  look = Look { rock: :limestone, shape: :slab, emblem: :sun }
  Relic("The Sundial", "It faced the moneylender's window, on purpose.", look, poem)
}

fn stele() -> Relic {
  glossary = "great=mar king=tumar command=hes mountain=kadur river=ena mason=tuka "
    + "cut=ka name=shen swallow=urhe palace=besh who=ab remember=nabe"
  poem = verses(glossary, [
    ("great king command mountain", "The great king commanded the mountain."),
    ("great king command river", "The great king commanded the river."),
    ("mason cut mountain", "A mason cut the mountain."),
    ("mason cut name", "A mason cut his name."),
    ("river swallow palace", "The river swallowed the palace."),
    ("mountain swallow king", "The mountain swallowed the king."),
    ("who remember palace", "Who remembers the palace?"),
    ("who remember name", "Who remembers the name?"),
    ("mason remember", "The mason remembers."),
  ])
  look = Look { rock: :sandstone, shape: :gable, emblem: :crown }
  Relic("The King's Stele", "The last lines were added later, by the same hand.", look, poem)
}
