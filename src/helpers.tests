// What the tests of several modules share.
import ./rhythm { Rhythm }

pub const three_flashes = "0.5+(1)+0.5+(1)+0.5+(6.5)"

pub fn rhythm_of(notation: Str) -> Rhythm { rhythm.parse(notation) else panic("a bad rhythm") }
