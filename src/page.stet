// The writer's prose, and where each of its words stands.
import ./cleaning { clean_lines }
import ./folding { Width, fold_page }
import ./words { Word, words_in }

pub type Page { pub readonly lines: List<Text>, pub readonly words: List<Word> }

pub fn Page.new(prose: Str, width: Width? = none) -> Page {
  lines = clean_lines(prose)
  words = words_in(lines)
  columns = width else return Page { lines, words }
  folded = fold_page(lines, words, columns)
  Page { lines: folded.lines, words: folded.words }
}
