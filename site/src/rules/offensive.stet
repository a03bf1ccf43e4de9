// The English slurs and obscenities that no stone may spell.

// Adding or removing a word changes which stones the quarry gives, and so breaks their links and
// notebooks.
pub const offensive_words: List<Text> = [
  "abo", "anal", "anus", "arse", "ass", "asshole", "bastard", "beaner", "bitch", "blowjob",
  "bollock", "boner", "boob", "boong", "bugger", "chink", "clit", "cock", "coon", "cum", "cunt",
  "dago", "darkie", "darky", "dick", "dike", "dildo", "dyke", "fag", "faggot", "fuck", "gimp",
  "gippo", "golliwog", "gook", "gringo", "gyppo", "heeb", "hitler", "homo", "honkie", "honky",
  "incest", "jap", "jizz", "kaffir", "kike", "kraut", "kunt", "lesbo", "mong", "nazi", "negro",
  "nig", "niga", "niger", "nigga", "nigger", "paedo", "paki", "pedo", "penis", "pikey", "piss",
  "poof", "poon", "porn", "prick", "pube", "pussy", "raghead", "rape", "raping", "rapist",
  "redskin", "retard", "sambo", "semen", "shag", "shemale", "shit", "skank", "slut", "spastic",
  "spaz", "sperm", "spic", "spik", "squaw", "tit", "tits", "tosser", "towelhead", "trannie",
  "tranny", "turd", "twat", "vagina", "wank", "wetback", "whore", "wog", "wop", "yid",
]

pub fn first_offense(letters: Str, words: [Text]) -> Text? {
  offensive_words.first_where(word => if word.size < 4 {
    words.has(word)
  } else {
    letters.contains(word)
  })
}
