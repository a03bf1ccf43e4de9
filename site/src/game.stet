// The stone that's being played.
import ./stones/gallery

pub live relic = gallery.relics[0]
pub live letters = @relic.stone.letters
