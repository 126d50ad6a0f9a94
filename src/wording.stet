// Puts a rhythm into words, such as "three flashes every 10 seconds".
//
// Each threshold here lies between the values that real lights are set to, so that measuring error
// doesn't change the words.
import ./rhythm { Beat, Rhythm, period, seconds }
import ./rotation { canonical, rotated }

// By convention a long flash lasts two seconds or more.
const long_flash = 1850

const number_words: List<Text> = [
  "one", "two", "three", "four", "five", "six", "seven", "eight", "nine", "ten", "eleven", "twelve",
]

pub fn describe(beats: Rhythm) -> Text {
  percent_lit = 100 * beats.sum(beat => beat.flash) / period(beats)
  what = if beats.size == 1 and 45 <= percent_lit < 55 {
    "equal light and dark"
  } else if percent_lit >= 55 {
    "a steady light with {describe_groups(canonical(inverted(beats)), "eclipse", "eclipses")}"
  } else {
    describe_groups(canonical(beats), "flash", "flashes")
  }

  "{what} every {describe_period(period(beats))}"
}

// A rhythm has the same words from whichever of its flashes it's written.
pub proof fn words_ignore_start(beats: Rhythm, turn: Size) {
  require turn < beats.size

  claim describe(rotated(beats, turn)) == describe(beats)

  turned = rotated(beats, turn)
  prove period(turned) == period(beats)
  prove turned.sum(beat => beat.flash) == beats.sum(beat => beat.flash)
  prove inverted(turned) == rotated(inverted(beats), turn)
  rotation.start_is_ignored(beats, turn)
  rotation.start_is_ignored(inverted(beats), turn)
}

// Swaps light and dark, so that an occulting light's eclipses can be counted as flashes are.
fn inverted(beats: Rhythm) -> Rhythm {
  List.filled_by(beats.size, at => Beat {
    flash: beats[at].eclipse,
    eclipse: beats[(at + 1) % beats.size].flash,
  })
}

type Group { count: Size, is_long: Bool }

fn describe_groups(beats: Rhythm, singular: Str, plural: Str) -> Text {
  phrases = groups(beats).map(group => {
    number = if number_words.get(group.count - 1) is some(word) { word } else { "{group.count}" }
    noun = if group.count == 1 { singular } else { plural }
    if group.is_long { "{number} long {noun}" } else { "{number} {noun}" }
  })

  phrases.join(" then ")
}

// A group ends at a pause, and where short flashes give way to long ones or the reverse.
fn groups(beats: Rhythm) -> List<Group> {
  shortest_flash = beats.map(beat => beat.flash).min() else panic("a rhythm has a beat")
  shortest_eclipse = beats.map(beat => beat.eclipse).min() else panic("a rhythm has a beat")

  var found = List<Group>()
  for at, beat in beats {
    is_long = beat.flash >= long_flash or is_much_longer(beat.flash, shortest_flash)
    follows_pause = at == 0 or is_much_longer(beats[at - 1].eclipse, shortest_eclipse)
    if not follows_pause and edit found.last() is some(group) and group.is_long == is_long {
      group.count += 1
    } else {
      found.push(Group { count: 1, is_long })
    }
  }

  found
}

fn is_much_longer(length: Int, other: Int) -> Bool { 4 * length > 7 * other }

// Gives a period to a tenth of a second, or one of under a second more exactly.
fn describe_period(time: Int) -> Text {
  unit = if time >= 950 { 100 } else if time >= 95 { 10 } else { 1 }
  rounded = (time + unit / 2) / unit * unit
  if rounded == 1000 { "second" } else { "{seconds(rounded)} seconds" }
}
