// Prose that several test files use.
import ./marks { Mark }
import ./page { Page }

pub const harbour: Str = embed "../pages/harbour.txt"
pub const bank: Str = embed "../pages/bank.txt"

// Words for small generated pages. They make many sentences, but no pattern has room for "most".
pub type SampleWord =
  | the
  | a
  | an
  | old
  | sea
  | rain
  | dreams
  | we
  | her
  | holds
  | fell
  | was
  | under
  | of
  | but
  | most
  | very

pub fn small_page(words: [(SampleWord, Mark)]) -> Page {
  Page.new(words.map(((word, _)) => word.name).join(" "))
}

pub fn marks_of(words: [(SampleWord, Mark)]) -> List<Mark> { words.map(((_, mark)) => mark) }

// Widths at which most lines of generated prose have to be folded.
pub type Narrow = Int where 10 <= it <= 16

// Runs make long words and gaps common.
pub type Count = Int where 1 <= it <= 12

// Characters that join, attach to or change the width of their neighbors.
const awkward: List<Char> = [
  'a', '1', ' ', '-', '.', '\t', '\r', '\u{1b}', '❤', '🌊', '🏽', '🇬', 'ᄀ', 'ᅡ', 'क', '\u{94d}',
  '\u{e33}', '\u{301}', '\u{200b}', '\u{200d}', '\u{fe0f}', '\u{20e3}', '\u{600}', '\u{d4e}',
  '\u{ad}', '\u{202e}', '\u{3000}',
]

pub fn awkward_prose(runs: [(u8, Count)]) -> Text {
  runs.map(((pick, count)) => "{awkward[Int(pick) % awkward.size]}".repeat(count)).join("")
}
