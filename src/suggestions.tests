import ./view

const harbour: Str = embed "../pages/harbour.txt"

fn offered(prose: Str, marks: [Mark]) -> List<Text> {
  page = Page.new(prose)
  view.offers(page, Reading.new(page).suggest(marks, 0))
}

test "the offers for a real page are small, and differ in mood and spacing" {
  page = Page.new(harbour)
  offers = Reading.new(page).suggest(page.words.map(_ => Mark.open), each(0..8))
  expect offers.size == 3
  expect Set.of(offers.map(offer => offer.mood)).size == 3
  expect Set.of(offers.map(offer => offer.spacing)).size == 3
  expect offers.all(offer => 2 <= offer.words.size <= 24)
  expect offers.all(offer => offer.lines().flatten() == offer.words)
}

test "the same poem isn't offered twice" {
  expect offered("Rain falls", [:open, :open]) == ["  1. still, close         Rain falls"]
}

test "lines break at phrases, and stanzas at sentences" {
  expect offered("The old bell rang under the fog. We slept", [Mark.kept; 9])
    == ["  1. still, close         The old bell / rang / under the fog // We slept"]
}

test "nothing is offered if a kept word has to be left out" {
  expect offered("Rain falls the", [:open, :open, :kept]).is_empty()
}

test "a word kept near the start and one near the end are both in every offer" {
  page = Page.new(harbour)
  kept = ["harbour", "winter"]
  marks = page.words.map(word => {
    if kept.has(word.text) { Mark.kept } else if word.text == "sea" { :struck } else { :open }
  })

  offers = Reading.new(page).suggest(marks, 0)
  expect offers.size == 3
  for offer in offers {
    texts = offer.words.map(word => page.words[word].text)
    expect texts.has("harbour") and texts.has("winter") and not texts.has("sea")
  }
}

test "an offer stays while it suits the marks, and the others are replaced" {
  reading = Reading.new(Page.new(harbour))
  var marks = reading.words.map(_ => Mark.open)
  earlier = reading.suggest(marks, 0)
  for word in earlier[1].words { marks[word] = :kept }

  offers = reading.suggest(marks, 0, earlier)
  expect offers.size > 1 and offers[0] == earlier[1]
  expect not offers.has(earlier[0]) and not offers.has(earlier[2])
}

expect spacing_of([4]) == :close
expect spacing_of([0, 1, 2, 3, 4, 5, 900]) == :close
expect spacing_of([0, 5, 10]) == :loose
expect spacing_of([0, 20, 40]) == :scattered
