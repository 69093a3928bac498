import ./lexicon
import ./page { Page }
import ./tagger

fn feels(prose: Str) -> List<Feel> { tagger.tag(Page.new(prose)).map(word => feel_of(word)) }

test "a word's forms share its mood" {
  expect feels("children wept, storms slept. Wabe").map(feel => feel.mood)
    == [:tender, :bleak, :restless, :still, none]
}

test "a poem wants words of its own mood most, and dull words least" {
  costs = feels("kiss, storm, table, wabe, thing").map(feel => feel.cost_in(:tender))
  for at in 1..costs.size { expect costs[at - 1] < costs[at] }
}

test "a poem is named for the mood that it has most of, and in a tie for the earliest" {
  expect prevailing(feels("mother, cold, dead")) == :bleak
  expect prevailing(feels("cold, mother")) == :bleak
  expect prevailing(feels("mother, cold")) == :tender
  expect prevailing(feels("the table")) == none
}

test "each word of a mood is in the lexicon, and has just that mood" {
  mood = each(Mood.all)
  for stem in stems_of(mood).words() {
    expect stem.ends_with("ly") or lexicon.look_up(stem).any(entry => entry.stem == stem)
    expect moods_by_stem[stem] == mood
  }
}
