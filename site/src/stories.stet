// What keeps the sleeper awake on each night, and what they hope to dream of.

pub type Landscape = clouds | sea | forest | snow | meadow

pub data Story { nag: Str, thought: Str, dream: Str, landscape: Landscape }

fn story(nag: Str, thought: Str, dream: Str, landscape: Landscape) -> Story {
  Story { nag, thought, dream, landscape }
}

// Most words are within three links of each other. These pairs were chosen for being further apart.
pub const stories: List<Story> = [
  story("rent", "It’s due on Friday.", "comet", :clouds),
  story("leak", "That patch on the ceiling has grown.", "ocean", :sea),
  story("boss", "What did “let’s talk tomorrow” mean?", "kite", :meadow),
  story("test", "There are nine chapters left to read.", "wolf", :snow),
  story("stove", "It’s off. It’s almost certainly off.", "willow", :forest),
  story("flight", "The gate closes at 5:40 in the morning.", "island", :sea),
  story("text", "It was read at 6:12, and still no reply.", "aurora", :snow),
  story("speech", "Everyone will be looking.", "unicorn", :forest),
  story("bill", "It’s still in its envelope.", "galaxy", :clouds),
  story("cough", "Has it been three weeks, or four?", "cherry", :meadow),
  story("lock", "Did it click, or was that yesterday?", "acorn", :forest),
  story("fight", "The perfect reply has just arrived.", "feather", :clouds),
  story("tax", "The receipts are in a shoebox, somewhere.", "igloo", :snow),
  story("tooth", "It only hurts on one side.", "mermaid", :sea),
  story("job", "They said they’d call by today.", "clover", :meadow),
  story("rat", "Something is scratching in the wall.", "wizard", :forest),
  story("mess", "The guests arrive at ten.", "glacier", :snow),
  story("news", "One more headline couldn’t hurt.", "phoenix", :clouds),
  story("car", "It’s making that noise again.", "hammock", :sea),
  story("lie", "It was only a small one, at first.", "rainbow", :meadow),
  story("roof", "One more storm might do it.", "fern", :forest),
  story("date", "Why did I say that about horses?", "iceberg", :snow),
  story("debt", "It grows a little, even at night.", "lotus", :sea),
  story("move", "Not one box is packed.", "tulip", :meadow),
  story("guest", "They haven’t said when they’re leaving.", "rocket", :clouds),
  story("age", "When did that knee begin to creak?", "volcano", :sea),
]

// The nagging thoughts are too few to make a Long night for most words, so own nights have these
// too.
const other_worries: Str = """
  ache bank blame burn cost crash curse doubt drain dread exam fault fear fee feud fever fine fire
  flood flu ghost grade grief grudge guilt jail loan pain rash shame smoke spider stain storm stress
  threat tick time trash vet war wasp weight work wound
  """

// The words that an own night may have for its earlier worries.
pub fn earlier_worries() -> List<Text> {
  (stories.map(story => story.nag) + other_worries.words().list()).map(word => Text(word))
}

pub fn thought_about(word: Str) -> Str? { stories.first_where(it => it.nag == word)?.thought }

pub fn landscape_of(dream: Str) -> Landscape {
  stories.first_where(it => it.dream == dream)?.landscape else :clouds
}
