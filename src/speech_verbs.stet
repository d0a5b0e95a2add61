// The verbs of speech. Each is listed once, so that it's known in every tense.
import ./words { word_set }

// A verb whose past and -ing forms aren't regular has them after slashes, and then the form that
// follows "has", if that isn't its past.
const listed = word_set("""
  add admit/admitted/admitting agree announce answer argue ask bark beg/begged/begging
  begin/began/beginning/begun bellow blurt boom breathe call challenge chime chorus coax command
  complain continue counter croak cry declare demand drawl echo enquire exclaim explain gasp groan
  growl grumble grunt guess hiss holler howl inquire insist interject interrupt joke manage moan
  mouth mumble murmur muse mutter object offer order pant persist plead press prod/prodded/prodding
  prompt protest query question quip/quipped/quipping rasp remark repeat reply respond retort roar
  say/said/saying scoff scream screech shout shriek snap/snapped/snapping snarl sneer
  sob/sobbed/sobbing spit/spat/spitting splutter sputter squeak squeal stammer stutter suggest tease
  tell/told/telling think/thought/thinking thunder urge venture wail warn whimper whine whisper
  wonder yell yelp
  """)

// Verbs that tell of speech when these words follow.
const listed_phrases: List<Text> = [
  "break/broke/breaking/broken in",
  "burst/burst/bursting out",
  "choke out",
  "cut/cut/cutting in",
  "go/went/going/gone on",
  "grit/gritted/gritting out",
  "hear/heard/hearing myself",
  "pipe up",
  "put/put/putting in",
  "shoot/shot/shooting back",
  "want to know",
]

data Forms { plain: Text, present: Text, past: Text, ongoing: Text, participle: Text }

fn forms_of(entry: Str) -> Forms {
  spelled = entry.split('/').list()
  plain = spelled[0]
  is_y_changed = plain.ends_with("y") and not plain.ends_with("ay")
  stem: Text = if is_y_changed { "{plain.trim_suffix("y")}i" } else { plain.trim_suffix("e") }
  takes_es = is_y_changed or ["ch", "o", "s", "x"].any(end => plain.ends_with(end))
  present = if takes_es { "{stem}es" } else { "{plain}s" }
  if spelled is [_, past, ongoing, ..] {
    return Forms { plain, present, past, ongoing, participle: spelled.get(3) else past }
  }

  before_ing = if plain.ends_with("ee") { plain } else { plain.trim_suffix("e") }
  Forms { plain, present, past: "{stem}ed", ongoing: "{before_ing}ing", participle: "{stem}ed" }
}

const all_forms = listed.keys().map(entry => forms_of(entry))

// The forms that follow a name.
pub const verbs = Set.of(all_forms.map(forms => forms.present) + all_forms.map(forms => forms.past))

// Only "I", several speakers and a word such as "would" take these. Straight after one name they'd
// more likely be nouns.
pub const plain_verbs = Set.of(all_forms.map(forms => forms.plain))

// The forms that follow a word such as "was".
pub const ongoing_verbs = Set.of(all_forms.map(forms => forms.ongoing))

// The forms that follow a word such as "has".
pub const participles = Set.of(all_forms.map(forms => forms.participle))

fn in_each_tense(phrase: Str) -> List<Text> {
  (entry, some(rest)) = phrase.cut(' ') else panic("a phrase has several words")
  forms = forms_of(entry)
  [forms.plain, forms.present, forms.past, forms.ongoing, forms.participle].map(
    verb => "{verb} {rest}"
  )
}

pub const phrases: List<Text> = listed_phrases.flat_map(phrase => in_each_tense(phrase))
