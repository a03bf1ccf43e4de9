import codec
import sha256
import ../rules/offensive { offensive_words }

test "the first 500 stones can all be made, and are all different" {
  expect Set.of(List.filled_by(500, at => dig_up(8 + at).stone.letters)).size == 500
}

test "any number gives a stone of six to twelve words" (number: Int) {
  expect 6 <= dig_up(number).stone.vocabulary_size() <= 12
}

test "no offensive word is carved, whether it's whole, inside a word or across two" {
  letters = dig_up(each(561, 1485, 2494, 241, 311, 415)).stone.letters
  for word in ["rape", "dago", "kike", "nazi"] { expect not letters.contains(word) }
}

fn offenses_on(number: Int) -> List<Text> {
  inscription = " {spaced(number)} "
  offensive_words.filter(word => {
    inscription.contains(" {word} ")
      or (word.size > 3 and inscription.replace(" ", "").contains(word))
  })
}

test "of the first 500 stones, none spells a listed word" {
  expect List.filled_by(500, at => 8 + at).filter(number => not offenses_on(number).is_empty())
    == []
}

test "nor does any other" (number: Int) { expect offenses_on(number) == [] }

// Links and saved notebooks depend on each stone staying the same from one release to the next. So
// if one of these fails, mend the quarry, and leave the test as it is.
fn spaced(number: Int) -> Text { dig_up(number).words().join(" ") }

// There's a stone of each size from six words to twelve. The last has the largest number of all.
test spaced {
  9                   => "ozo tun tunoz oreh tun rutee rutee te ozo tunoz te oreh"
  11                  => "nepni aka pizezi nep aka nepni pizezi piin are are aka zez zez piin nep"
  15                  => "oz vara oro ozra vara vadav oro ori zaoro rosi ori ozra vadav ori oz zaoro vara rosi"
  20                  => "teda gier giddi tar gid teda giddi idtir tir peda idtir tar tir gid tarir tarir gier peda"
  8                   => "um urez iv iv heume uziv ziheu heume heru rerip per um uziv per he he urez ziheu heru per rerip"
  29                  => "kehoh ot zah zah keoto aha oh heka kehoh anene keoto oh naah ot anene aha ot naoh naoh keoto ene ene heka naah"
  12                  => "usu usubu ubu suiz iz ememe ememe ute usu mute iz eme isuz seme suiz piuz usubu isuz eme ute piuz ubu seme mute"
  9223372036854775806 => "ipin loip noliv norav loip liv poali piip norav al loip oli noliv piip al rail piip ipin liv pi rail oli pi poali"
}

expect spaced(562) == "seso oded nuho nuho tooso od od oded os os tooso seso"

// Of the first 500 numbers, these had an offensive word on their stones in the first release.
const recarved = [
  88, 121, 169, 174, 198, 215, 220, 241, 258, 271, 300, 311, 332, 335, 349, 365, 368, 395, 412, 415,
  424, 425, 443, 496,
]

fn digest(numbers: [Int]) -> Text { codec.hex(sha256.sha256(numbers.map(spaced).join("\n"))) }

// Many of these were refused at the first try, so they depend on what Stone refuses as well.
test "the rest of the first 500 stones stay as the first release had them" {
  expect digest(List.filled_by(500, at => 8 + at).filter(number => not recarved.has(number)))
    == "1a265fd973a225197511951845e3a69433a416f957961607838d143b8dd5246e"
}

test "the stones that took their places stay the same" {
  expect digest(recarved + [561, 1485, 2494])
    == "74cf7a3720a4dc9cfb14c3a40c497058a565c10b7d59ca280f823c07f6e1912d"
}
