import random
import ./consortium
import ./history
import ./samples { soil_history }

const vocabulary: List<Text> = [
  "v.1", "v.2", "v.5/6", "7", "2", "3", "-", "-8", "no.2", "no.2/3", ":1", "suppl.", "suppl.1", ",",
  ",", ";", "and", "(", ")", "(1951)", "lacking", "missing", "incomplete", "has", "?",
  "with supplements", "0", "999999", "é",
]

// Taking the inventory also checks that its normalized statements read back.
test "no string of words makes the program panic, or records an issue twice" (seed: u32) {
  known = history.read_history(soil_history)
  var generator = random.new(seed), text = "v.1-8"
  for _ in 0..12 {
    // A word is kept only if the statement still parses, so that long statements are reached.
    var tried = text
    for _ in 0..=generator.below(3) { tried += " {vocabulary[generator.below(vocabulary.size)]}" }
    if Statement(0, tried).reading is :entries(_) { text = tried }
    var members =
      consortium.read_statements(known, "library,journal,statement\nAsh,A,\"{tried}\"\n")
    members.read_bindings(known, "library,journal,binding,contents\nAsh,B,1,\"{text}\"\n")
    for _, held in members.holdings {
      issues = take_inventory(known.journals[0], held).records.map(record => record.issue)
      expect Set.of(issues).size == issues.size
    }
  }
}
