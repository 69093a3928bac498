// Prose that several test files use.
import ./marks { Mark }
import ./page { Page }

pub const harbour: Str = embed "../pages/harbour.txt"
pub const bank: Str = embed "../pages/bank.txt"

// Words for small generated pages. They make many sentences, but no pattern has room for "most".
pub type SampleWord =
  | the
  | a
  | an
  | old
  | sea
  | rain
  | dreams
  | we
  | her
  | holds
  | fell
  | was
  | under
  | of
  | but
  | most
  | very

pub fn small_page(words: [(SampleWord, Mark)]) -> Page {
  Page.new(words.map(((word, _)) => word.name).join(" "))
}

pub fn marks_of(words: [(SampleWord, Mark)]) -> List<Mark> { words.map(((_, mark)) => mark) }
