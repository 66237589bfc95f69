// What the crowd calls the stones.
import random { Rng }

const famous: List<Text> = [
  "Pebblé", "Gary Limeker", "Alan Shearzone", "Rockaldo", "Marblona", "Chert Müller", "Gneissta",
  "Johan Crag", "Bobby Moraine", "Paul Shoals", "Zinedine Zircon", "Slatan", "Cobby Charlton",
  "Harry Cairn", "Gareth Shale", "Flint Dempsey", "Mica Owen", "Grit Hurst", "Pumice Müller",
  "Lucy Bronzite", "Kenny Dolerite", "Scree Adams", "Tor André", "Eric Cantilever",
  "Tuff Summerbee", "Gordon Shingle", "Mary Scarps", "Ore Gunnar", "Basalt Boli", "Quartz Pearce",
]

const titles: List<Text> = [
  "Old", "Honest", "Lucky", "Steady", "Silent", "Grumpy", "Uncle", "Captain", "Dusty", "Gentle",
  "Mossy",
]

const names: List<Text> = [
  "Keith", "Norman", "Clive", "Stan", "Wilf", "Nobby", "Des", "Trevor", "Alf", "Ron",
]

// Enough names for a match, all different.
pub fn shuffled(edit rng: Rng) -> List<Text> {
  var others = titles.flat_map(title => names.map(name => "{title} {name}"))
  rng.shuffle(edit others)

  var all = famous + others[..100].list()
  rng.shuffle(edit all)
  all
}
