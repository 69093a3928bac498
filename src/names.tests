import ./screen { find_in, last_reply }

const prose = "The sea, the cold sea,\n\ndoesn’t sleep."

fn find(name: Str, wanted: Mark = :kept, marked: [(Size, Mark)] = []) -> List<Size> {
  page = Page.new(prose)
  var marks = page.words.map(_ => Mark.open)
  for (index, mark) in marked { marks[index] = mark }
  Names.new(page).find(name, marks, wanted)
}

test "a word is found whatever its case and punctuation" {
  expect find("COLD") == [3]
  expect find("\"doesn't\",") == [5]
  expect find("sleep...") == [6]
  expect find("warm") fails :not_on_page("warm")
}

test "a word is found when it's copied with any punctuation around it" {
  before = each("", "\"", "(“", "_", "...", "“...", "[")
  after = each("", ",", ".”", "...", "...”", "..!", "?...)", "…", "]")
  expect find_in("a {before}rain{after} a", "{before}rain{after}") == [1]
}

test "initials are found with or without their last stop, wherever a word can be named" {
  page = Page.new("The U.S. and the u.s. met at 9 p.m.")
  stop = each("", ".")
  cases: List<(Text, List<Size>)> = [
    (each("P.M{stop}", "(p.m{stop}),", "p.m{stop}..."), [8]),
    ("U.S{stop}#2", [4]),
    ("met..p.m{stop}", [5, 6, 7, 8]),
    ("U.S{stop}#1..and", [1, 2]),
    ("p.m{stop}..p.m{stop}", [8]),
  ]

  for (name, expected) in cases {
    expect Names.new(page).find(name, page.words.map(_ => Mark.open), :kept) == expected
  }
}

test "a repeated word needs its number" {
  expect find("sea") fails :ambiguous("sea", [1, 4])
  expect find("sea#2") == [4]
  expect find(each("sea#0", "sea#3", "sea#x", "sea#99999999999999999999")) fails :not_on_page(_)
}

test "a repeated word needs no number when only one of them can be meant" {
  expect find("sea", :kept, [(1, :struck)]) == [4]
  expect find("sea", :open, [(1, :kept)]) == [1]
  expect find("sea", :struck, [(1, :kept)]) fails :ambiguous(_, _)
}

test "the choices leave out struck words, unless all are struck" {
  page = Page.new("sea sea sea")
  names = Names.new(page)
  expect names.find("sea", [:struck, :open, :kept], :kept) fails :ambiguous(_, [1, 2])
  expect names.find("sea", [Mark.struck; 3], :kept) fails :ambiguous(_, [0, 1, 2])
}

test "stretches and lines" {
  expect find("cold..sleep") == [3, 4, 5, 6]
  expect find("@3") == [5, 6]
  expect find("@1-2") == [0, 1, 2, 3, 4]
  expect find("sleep..cold") fails :backwards(_)
  expect find(each("@0", "@4", "@3-1", "@", "@1-")) fails :no_such_lines(_)
}

test "a name that begins with @ means lines, even if the page has a word after an @" {
  expect last_reply("@Rain falls.", ["keep @Rain"]) == ["\"@Rain\" isn't within lines 1 to 1."]
  expect find_in("@Rain falls.", "Rain") == [0]
}

test "a stretch that runs backwards is refused as such" {
  expect last_reply("@Rain falls.", ["keep falls..Rain"])
    == ["\"falls..Rain\" runs backwards. Name the earlier word first."]
}

test "a broad stroke goes around kept words" {
  expect find(each("@3", "doesn't..sleep"), :struck, [(5, :kept)]) == [6]
  expect find("doesn't", :struck, [(5, :kept)]) == [5]
}

fn find_kept(name: Str, kept: [Size]) -> List<Size> {
  page = Page.new(prose)
  marks = List.filled_by(page.words.size, at => if kept.has(at) { Mark.kept } else { :open })
  Names.new(page).find_kept(name, marks)
}

test "a kept word needs no number unless another that's spelled like it is kept" {
  expect find_kept("sea", [4]) == [4]
  expect find_kept("sea", [1, 4]) fails :ambiguous("sea", [1, 4])
  expect find_kept(each("sea", "sea#1", "cold"), [0]) fails :not_kept(_)
  expect find_kept("sea#1", [4]) fails :not_kept("sea#1")
}

test "a stretch or a line means the kept words in it, whether or not its ends are kept" {
  expect find_kept("@1", [0, 4, 6]) == [0, 4]
  expect find_kept("cold..sleep", [0, 4, 5]) == [4, 5]
  expect find_kept("sea..sleep", [0, 4, 5]) == [4, 5]
  expect find_kept("sea..sleep", [5]) fails :ambiguous("sea", [1, 4])
  expect find_kept(each("@2", "@3", "cold..sleep"), [0]) fails :none_kept(_)
}

test "the name that the partner gives a word finds that word" {
  page = Page.new(prose)
  index = Size(each(0..7))
  expect find(Names.new(page).of_word(index)) == [index]
}

// Characters that join their neighbors, change with case, or mean something in a name.
const awkward: List<Char> = [
  'a', 'A', '1', ' ', '-', '’', '.', '#', '@', 'ℹ', '🌊', '🏽', 'Σ', 'İ', '\u{301}', '\u{200d}',
  '\u{fe0f}', '\u{20e3}', '\u{ad}', '\u{d4e}', ',', '´',
]

fn expect_names_to_work_when_typed(text: Str) {
  page = Page.new(text)
  names = Names.new(page)
  for index in 0..page.words.size {
    typed = unicode.words(names.of_word(index))
    expect typed.size == 1
    expect names.find(typed[0], page.words.map(_ => Mark.kept), :open) == [index]
  }
}

test "a word of awkward characters can be named, whether or not it's repeated" {
  for a in awkward {
    for b in awkward {
      for c in awkward {
        expect_names_to_work_when_typed("{a}{b}{c} a {a}{b}{c} {a}{b}")
      }
    }
  }
}

test "the choices are shown in context" {
  page = Page.new(prose)
  expect Names.new(page).explain(:ambiguous("the", [0, 2])) == [
    "\"the\" could be any of these. Which one?",
    "  The#1 on line 1: [The] sea the",
    "  the#2 on line 1: The sea [the] cold sea",
  ]
}
