// Helpers that the tests share.
import ./runs { Day }

// Reads a season that's drawn with a letter for each day: W for wet, . for dry and ? for missing.
pub fn sketch(letters: Str) -> List<Day> {
  letters.bytes.map(letter => match letter {
    'W' => Day.wet
    '.' => Day.dry
    '?' => Day.missing
    else => panic("a sketch has only W, . and ?")
  })
}
