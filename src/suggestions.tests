import ./samples { bank, harbour }
import ./view

fn offered(prose: Str, marks: [Mark]) -> List<Text> {
  page = Page.new(prose)
  view.offers(page, Reading.new(page).suggest(marks, 0))
}

// Prose with hardly a word of any mood.
const lease = """
  The tenant shall pay the rent on the first day of each month, and shall report
  any damage to the office within ten days. The company may inspect the property
  after it gives written notice. Payments that arrive late will incur a fee, which
  the committee sets each year. Either party can terminate this agreement if the
  other fails to meet its obligations. The deposit covers repairs and unpaid
  bills, and the manager returns the balance when the tenant provides an address.
  These terms replace all previous agreements between the parties.
  """

// The offers when the words with these spellings are kept, and no other word is marked.
fn offers_keeping(prose: Str, kept: Str, seed: Int = 0) -> List<Offer> {
  page = Page.new(prose)
  marks = page.words.map(word => if kept.words().has(word.text) { Mark.kept } else { :open })
  expect marks.count(mark => mark == :kept) == kept.words().count()
  reading = Reading.new(page)
  offers = reading.suggest(marks, seed)
  for offer in offers { expect_true_label(offer, reading) }
  offers
}

// Offers could be made to look varied by naming each for what it aimed at.
fn expect_true_label(offer: Offer, reading: Reading) {
  found = offer.words.filter_map(word => reading.feels[word].mood)
  expect (offer.mood is none) == found.is_empty()
  if offer.mood is some(named) {
    expect Mood.all.all(
      other => found.count(mood => mood == other) <= found.count(mood => mood == named)
    )
  }

  gaps =
    List.filled_by(offer.words.size - 1, at => min(offer.words[at + 1] - offer.words[at] - 1, 12))
  average = F64(gaps.sum()) / F64(max(gaps.size, 1))
  expect offer.spacing
    == if average <= 2.5 { Spacing.close } else if average <= 5.5 { :loose } else { :scattered }
}

fn expect_three_moods_and_spacings(offers: [Offer]) {
  expect offers.size == 3
  expect Set.of(offers.map(offer => offer.mood)).size == 3
  expect Set.of(offers.map(offer => offer.spacing)).size == 3
}

test "the offers for a real page are small, and differ in mood and spacing" {
  offers = offers_keeping(each(harbour, bank), "", each(0..8))
  expect_three_moods_and_spacings(offers)
  expect offers.all(offer => 2 <= offer.words.size <= 24)
  expect offers.all(offer => offer.lines().flatten() == offer.words)
  expect offers.all(offer => offer.lines().count(line => line.is_empty()) <= 1)
}

test "the offers still differ in mood and spacing once words are kept" {
  (prose, kept) = each(
    (harbour, "salt"),
    (harbour, "wind"),
    (harbour, "lamp"),
    (harbour, "mother winter"),
    (harbour, "October bread gold"),
    (bank, "birds"),
    (bank, "famine"),
    (bank, "planet"),
    (bank, "worms grandeur"),
    (bank, "damp endless"),
  )
  expect_three_moods_and_spacings(offers_keeping(prose, kept))
}

test "a page with too few moods still gets three spacings" {
  offers = offers_keeping(lease, each("", "rent", "deposit", "fee balance"))
  expect Set.of(offers.map(offer => offer.spacing)).size == 3
}

test "a page too short for three spacings still gets three moods" {
  offers = offers_keeping("Mothers sing. Ghosts weep. Storms roar.", "")
  expect Set.of(offers.map(offer => offer.mood)).size == 3
}

test "offers go separate ways through the page" {
  offers = offers_keeping(harbour, "", each(0..4))
  expect Set.of(offers.flat_map(offer => offer.words)).size
    >= offers.sum(offer => offer.words.size) - 2
}

test "a poem with no word of any mood is called plain" {
  expect offered("We pay them", [Mark.open; 3]) == ["  1. plain, close         We pay them"]
}

test "a different small word doesn't make a different mood" {
  expect offers_keeping("My her our the cold mother roars", "cold mother roars").size == 1
}

type Sample = my | our | the | cold | warm | mother | ghost | sea | sleeps | roars | weeps
type Small = List<(Sample, Mark)> where it.size <= 12

test "poems with the same words of feeling have the same mood, in any list" (small: Small) {
  reading = Reading.new(Page.new(small.map(((sample, _)) => sample.name).join(" ")))
  marks = small.map(((_, mark)) => mark)
  var named = Map<List<Mood>, Mood?>()
  for offer in reading.suggest(marks, 0) + reading.suggest(marks.map(_ => Mark.open), 1) {
    expect_true_label(offer, reading)
    feeling = offer.words.filter_map(word => reading.feels[word].mood)
    expect named.get_or_insert(feeling, offer.mood) == offer.mood
  }
}

test "the same poem isn't offered twice" {
  expect offered("Rain falls", [:open, :open]) == ["  1. still, close         Rain falls"]
}

test "lines break at phrases, and stanzas at sentences" {
  expect offered("The old bell rang under the fog. We slept", [Mark.kept; 9])
    == ["  1. still, close         The old bell / rang / under the fog // We slept"]
}

test "nothing is offered if a kept word has to be left out" {
  expect offered("Rain falls the", [:open, :open, :kept]).is_empty()
}

test "a word kept near the start and one near the end are both in every offer" {
  page = Page.new(harbour)
  kept = ["harbour", "winter"]
  marks = page.words.map(word => {
    if kept.has(word.text) { Mark.kept } else if word.text == "sea" { :struck } else { :open }
  })

  offers = Reading.new(page).suggest(marks, 0)
  expect offers.size == 3
  for offer in offers {
    texts = offer.words.map(word => page.words[word].text)
    expect texts.has("harbour") and texts.has("winter") and not texts.has("sea")
  }
}

test "an offer stays while it suits the marks, and the others are replaced" {
  reading = Reading.new(Page.new(harbour))
  var marks = reading.words.map(_ => Mark.open)
  earlier = reading.suggest(marks, 0)
  for word in earlier[1].words { marks[word] = :kept }

  offers = reading.suggest(marks, 0, earlier)
  expect offers.size > 1 and offers[0] == earlier[1]
  expect not offers.has(earlier[0]) and not offers.has(earlier[2])
}

expect spacing_of([4]) == :close
expect spacing_of([0, 1, 2, 3, 4, 5, 900]) == :close
expect spacing_of([0, 5, 10]) == :loose
expect spacing_of([0, 20, 40]) == :scattered
expect spacing_of([0, 3, 7]) == :close and spacing_of([0, 4, 8]) == :loose
expect spacing_of([0, 6, 13]) == :loose and spacing_of([0, 7, 14]) == :scattered

// Every sentence of this has "very", "so", "too" or an adverb after an object.
const ornate = """
  The sea was too rough for a very small boat, and the wind seemed so bitter that we closed the
  shutters slowly. A child brought the bread again, and my mother kissed her softly. She remembered
  the war quietly, when the old men watched the very dark ships. I held her hands gently. The night
  was very long, and the lamp was too low. We heard the engine again, and a very old sailor called
  her name twice. The morning was so bright that the gulls looked very white.
  """

test "plain statements are the usual suggestions, even where the page has many ornaments" {
  prose = each(harbour, ornate)
  reading = Reading.new(Page.new(prose))
  offers =
    List.filled_by(8, seed => reading.suggest(reading.words.map(_ => Mark.open), seed)).flatten()
  ornamented = offers.count(offer => offer.words.any(word => {
    reading.words[word].guesses.any(guess => guess.part is :very | :degree | :adverb)
  }))

  expect 3 * ornamented <= offers.size
}
