// How words feel, and how much a poem wants them.
import ./tagger { Tagged }

pub type Mood = tender | bleak | restless | still

// A word's mood, if it has one, and what it costs a poem of another mood.
pub data Feel { mood: Mood?, cost: Int }

const matching_cost = -16
const vivid_cost = -4
const plain_cost = -1
const unknown_cost = 7
const dull_cost = 12

pub fn feel_of(word: Tagged) -> Feel {
  guess = word.guesses.first() else return Feel { mood: none, cost: 0 }
  mood = moods_by_stem.get(guess.stem)
  cost = if mood is not none {
    vivid_cost
  } else if dull_stems.has(guess.stem) {
    dull_cost
  } else if not word.is_known {
    unknown_cost
  } else if guess.part is :noun(_) | :subject_pronoun(_) {
    plain_cost
  } else {
    0
  }

  Feel { mood, cost }
}

pub fn Feel.cost_in(self, mood: Mood) -> Int {
  if @mood == mood { matching_cost } else { @cost }
}

// The mood that most of these words share, or none if no word has one. The earliest wins a tie.
pub fn prevailing(feels: [Feel]) -> Mood? {
  found = feels.filter_map(feel => feel.mood)
  counts = Mood.all.map(mood => found.count(each => each == mood))
  found.max_by(mood => counts[Int(mood)])
}

const moods_by_stem: Map<Text, Mood> = Map.of_pairs(Mood.all.flat_map(mood => {
  stems_of(mood).words().map(stem => (Text(stem), mood))
}))

fn stems_of(mood: Mood) -> Str {
  match mood {
    :tender => """
      angel apple baby beautiful beauty beloved blanket bless bloom blossom bread breast bright
      brother candle care child childhood comfort cradle daughter dear delicate delight embrace face
      faith faithful father fold forgive friend garden gentle gently gift glad glow gold golden grace
      hand happiness happy heal heart hold home honey hope joy keep kind kindness kiss kitchen lamp
      laugh laughter lip love lovely lover mend mercy milk mother nest promise remember rose shelter
      sing sister small smile soft softly son song spring summer sweet tender tenderness touch trust
      voice warm warmth wife wish young
      """
    :bleak => """
      abandoned absence ache afraid alone ash bare bitter black bleak bleed blind bone broken buried
      bury coffin cold cruel damp dark darkness dead death decay despair die dread dreary drown
      drowned dust empty end fail fear forget forgotten frost frozen funeral ghost grave gray grey
      grief grieve grim haunt hollow hunger hungry hurt ice kill loneliness lonely lose loss lost
      mourn nobody nothing pain pale poor prison rot ruined rust sad shame sick sorrow suffer torn
      weary weep widow winter wither worn wound
      """
    :restless => """
      anger angry beast beat bird bite blood blow boat break burn burst chaos chase climb crash cry
      dance danger devour drive drum eager engine escape fierce fight fire flame flee flood fly follow
      freedom fury gull horse howl hunt hurry journey leap lightning loud mad madness ocean passion
      rage red restless ride ring rise river road roar run rush sail savage scatter scream sea seize
      shake shatter ship shout spin storm strike sudden swift tear thunder tide train travel tremble
      violent wander war wave whale wild wind wing wolf
      """
    :still => """
      air ancient asleep bell blue breath breathe calm clear cloud dawn deep distance distant dream
      drift dusk earth eternal evening field float fog forest glass grass harbor harbour hill horizon
      island lake leaf light linger listen meadow memory mirror mist moon moonlight morning moss
      mountain murmur night old patience patient pause peace peaceful pond quiet quietly rain remain
      rest rock room salt sand shadow shore silence silent silver sky sleep slow slowly snow soul star
      stillness stone stream time tree twilight valley wait watch water whisper white window
      """
  }
}

// Words that seldom earn a place in a small poem, or that need company to make sense.
const dull_stems: Set<Text> = Set.of(
  """
    accept account admit advice allow business case common company consider contain describe different
    difficult evidence fact form get give group happen idea important include information job member
    next number office other own part party person plan point possible problem provide public purpose
    put reason report require result same say send service set state system tell thing use usual
    various way best better worse worst second third
    any another either both all several few many some one two three four five six seven eight nine ten
    eleven twelve twenty thirty forty fifty its their them it themselves itself himself herself
    yourself ourselves myself anybody anyone anything none
    about after along amid among around at before by despite during for on past throughout upon
    also just even ever hardly scarcely merely nearly already anyway however indeed instead later
    maybe perhaps then thus too well far off out up back
    although as if or since so though unless which do does did should would might
    """.words()
    .map(stem => Text(stem))
)
