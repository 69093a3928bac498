// Common English words, by part of speech. A word may be in several lists. Plurals and verb forms
// are made from these stems, so only the irregular ones are written out.

pub const adjectives = """
  afraid alive alone ancient angry anxious ashamed asleep awake awful bad bare beautiful best
  better big bitter black blank bleak blind blue bold brave brief bright brittle broad brown busy
  calm careful certain cheap clean clear clever close cold common cool crooked cruel curious damp
  dark dead deaf dear deep delicate different difficult dim dirty distant dreadful dreary dry dull
  dumb dusty eager early easy empty endless enormous entire eternal evil faint fair faithful false
  familiar fast fat fierce final fine firm first flat foolish foreign fragile frail free fresh
  friendly full gentle glad golden good grand grateful gray great green grey grim guilty happy hard
  harsh heavy high hollow holy honest hot huge human humble hungry icy idle ill immense important
  innocent invisible kind large last late lazy little lonely long loose loud lovely low loyal mad
  mild modern mortal naked narrow natural new next nice noble odd old open ordinary other own pale
  patient peaceful perfect pink plain pleasant poor possible precious pretty private proud public
  pure purple quick quiet rare raw ready real red restless rich right ripe rough round rusty sacred
  sad safe same savage second secret serious shallow sharp short shy sick silent silver simple
  single sleepy slight slow small smooth soft solemn solid solitary sore sorry sour steady steep
  stiff still strange strong stupid sudden sure sweet swift tall tender terrible thick thin third
  thirsty tight tiny true ugly unknown useless usual various vast violent warm weak weary wet white
  whole wicked wide wild wise wooden worse worst wrong yellow young
  abandoned beloved bent broken buried burnt closed drowned faded fallen forgotten frightened
  frozen haunted hidden lost ruined scattered stolen tangled tired torn troubled worn wounded
  """

pub const countable_nouns = """
  account afternoon age angel animal answer apple arm army ash baby bag ball bank barn basket beach
  beast bed bee bell bird blanket blossom boat body bone book boot bottle bowl box boy branch breast
  breeze bridge brother building bush candle car case castle cat ceiling chair chamber change child
  church circle city cliff clock cloud coast coat coffin color colour company corner country cradle
  creature crowd crow crown cry cup curtain daughter day desert desk doctor dog door doubt dream
  dress drop drum ear edge egg end enemy engine evening eye face fact family farm father feather
  feeling fence field figure finger fire fish flame flood floor flower foot forest form fortune fox
  friend funeral game garden gate ghost gift girl glass god grave group gull gun hall hand harbor
  harbour hat head heart hill hole home hope horizon horse hour house husband idea island job
  journey key king kiss kitchen knee knife lady lake lamp land language lantern law leaf leg letter
  life light line lip lover machine man map meadow member memory mind minute mirror moment month
  moon morning moth mother mountain mouse mouth name nation neck neighbor neighbour nest net night
  nose note number ocean office orchard order owl page part party path person picture piece pillow
  place plan planet pocket poem point pond pool prayer prison problem promise purpose queen question
  reason report result ring river road rock roof room root rope rose rule sail sailor school sea
  season secret seed service shadow shape shell ship shoe shop shore shoulder shutter side sign
  sister sky smile soldier son song soul sound spirit stair star state step stone storm story
  stranger stream street summer sun system table tale tear thing thorn thought thread throat tide
  time tongue tooth tower town train tree valley village voice wall war wave way week well whale
  wheel widow wife wind window wing winter wish wolf woman wood word world wound year
  """

pub const mass_nouns = """
  absence advice air anger ash autumn beauty blood bread breath business care chaos childhood cold
  comfort courage danger dark darkness dawn daylight death delight desire despair distance dread
  dusk dust earth evening evidence faith fate fear fire flesh fog food freedom frost fruit fury
  glass glory gold grace grass grief ground hair happiness health heat heaven hell help history home
  honey hope hunger ice information iron joy justice kindness knowledge land laughter life light
  lightning loneliness loss love luck madness memory mercy midnight milk mist money moonlight
  morning moss mud music nature night noise noon pain paper passion patience peace pity pleasure
  power pride rage rain rust salt sand shame silence silver skin sleep smoke snow sorrow space spring
  stillness stone strength sugar summer sunlight tea tenderness terror thirst thunder time trouble
  truth twilight warmth water weather wind wine winter wisdom wonder wood work youth
  """

pub const irregular_plurals = """
  child/children fish/fish foot/feet knife/knives leaf/leaves life/lives man/men mouse/mice
  person/people tooth/teeth wife/wives wolf/wolves woman/women
  """

// Verbs that can end a sentence.
pub const intransitive_verbs = """
  ache answer appear arrive awake begin bend bleed bloom blow break breathe burn burst call change
  climb close come crash crawl creep cry dance decay depart die disappear drift drink drown dream
  echo end endure escape exist fade fail fall flee flicker float flow fly follow forget freeze
  gather gleam glow go grieve grow hang happen heal hide howl hum hurry hurt kneel know laugh lean
  leap leave lie linger listen live melt mourn move murmur open pass pause play pray rage remain
  remember rest return ride ring rise roar roll rot run rush sail scatter scream settle shake
  shatter shine shiver shout sigh sing sink sit sleep slip smile speak spin spread stand stay stir
  stop struggle suffer swim talk think travel tremble turn understand vanish wait wake walk wander watch
  weep whisper wither wonder work write
  """

// Verbs that take an object.
pub const transitive_verbs = """
  abandon accept admit allow answer ask bear beat become believe bend bind bite bless break bring
  build burn bury buy call carry catch change chase choose climb close comfort consider contain
  count cover create cross cut describe destroy devour discover draw drink drive drop drown eat
  embrace enter explain face fear feed feel fight fill find finish fold follow forget forgive gather
  get give grant guard hate haunt heal hear help hide hit hold hunt hurt imagine include join keep
  kill kiss know lay lead learn leave lift light lose love make marry measure meet mend miss mourn
  name need notice offer open owe paint pass pay pick pour praise prefer press promise protect
  provide pull push put raise reach read receive refuse regret remember require save say scatter
  see seek seize sell send set shake share shatter shelter show shut sing spend spill steal stir
  strike swallow sweep take taste teach tear tell throw touch trust turn understand use visit wake
  want warm wash watch wear weave win write
  """

// Verbs that take an adjective, as in "grow cold".
pub const linking_verbs = "become feel grow look remain seem stay turn"

// Verbs that take "to" and another verb.
pub const verbs_before_to = "begin forget hope learn long mean need refuse seem start try want wish"

// Each has its past, and then its participle if that's different.
pub const irregular_verbs = """
  awake/awoke/awoken bear/bore/borne beat/beat/beaten become/became/become begin/began/begun
  bend/bent bind/bound bite/bit/bitten bleed/bled blow/blew/blown break/broke/broken bring/brought
  build/built burst/burst buy/bought catch/caught choose/chose/chosen come/came/come creep/crept
  cut/cut draw/drew/drawn drink/drank/drunk drive/drove/driven eat/ate/eaten fall/fell/fallen
  feed/fed feel/felt fight/fought find/found flee/fled fly/flew/flown forget/forgot/forgotten
  forgive/forgave/forgiven freeze/froze/frozen get/got give/gave/given go/went/gone grow/grew/grown
  hang/hung hear/heard hide/hid/hidden hit/hit hold/held hurt/hurt keep/kept kneel/knelt
  know/knew/known lay/laid lead/led leave/left lie/lay/lain light/lit lose/lost make/made mean/meant
  meet/met pay/paid put/put read/read ride/rode/ridden ring/rang/rung rise/rose/risen run/ran/run
  say/said see/saw/seen seek/sought sell/sold send/sent set/set shake/shook/shaken shine/shone
  show/showed/shown shut/shut sing/sang/sung sink/sank/sunk sit/sat sleep/slept speak/spoke/spoken
  spend/spent spin/spun spread/spread stand/stood steal/stole/stolen strike/struck sweep/swept
  swim/swam/swum take/took/taken teach/taught tear/tore/torn tell/told think/thought
  throw/threw/thrown understand/understood wake/woke/woken wear/wore/worn weave/wove/woven weep/wept
  win/won write/wrote/written
  """

// Verbs of more than one syllable that double their last letter, as in "beginning".
pub const doubling_verbs = "admit begin forget prefer regret"
