// Deals a night's jellyfish. The deal depends only on the tide and the seed, so two people who
// play the same night meet the same swarm.
import random { Rng }
import ./current { bay_width }
import ./jelly { Drifter, Letter }

pub const wave_count = 24
const golden_odds = 14

// Waves grow steadily through the night, from `first_wave` jellyfish to `last_wave`.
// Without an interval, each one waits for the player.
pub table Tide | title: Str | opening: Int | first_wave: Int | last_wave: Int
    | interval: Duration? {
  neap   | "Neap tide"   | 36 | 3 | 5 | none
  spring | "Spring tide" | 30 | 4 | 7 | none
  storm  | "Storm"       | 36 | 3 | 5 | 15s
}

pub type Seed = Int where 0 <= it <= 999_999_999

// The opening jellyfish are already on the screens when the night begins.
pub data Swarm { opening: List<Drifter>, waves: List<List<Drifter>> }

// Letters are drawn from bags that are only refilled when they're empty, so that a drought of
// vowels or a glut of Xs can't last long.
type Bag { contents: Text, left: List<u8> = [] }

fn Bag.pull(edit self, edit rng: Rng) -> u8 {
  if @left.is_empty() {
    @left = @contents.bytes.list()
    rng.shuffle(edit @left)
  }

  @left.pop() else panic("the bag has no contents")
}

// The awkward consonants are held back from the opening, so that there are words to begin with.
const easy_consonants = "bccdddfgghhllllmmnnnnppprrrrrssssstttttw"
const consonants = "bbbcccdddddffggghhhhjkkllllllmmmnnnnnnnppprrrrrrrrsssssssssttttttttvwwxyyz"

type Dealer {
  rng: Rng,
  kinds: Bag = Bag { contents: "vvvccccc" },
  vowels: Bag = Bag { contents: "aaaaaaeeeeeeeeiiiiioooouu" },
  consonants: Bag = Bag { contents: easy_consonants },
}

fn Dealer.letter(edit self) -> Letter {
  if @kinds.pull(edit @rng) == 'v' { @vowels.pull(edit @rng) } else { @consonants.pull(edit @rng) }
}

// Each jellyfish has its own stretch of the bay, so that a wave comes in abreast.
fn Dealer.wave(edit self, size: Int) -> List<Drifter> {
  stretch = bay_width / size
  var wave = List<Drifter>()
  for i in 0..size {
    offset = i * stretch + stretch / 4 + @rng.below(stretch / 2)
    wave.push(Drifter { letter: @letter(), offset, is_golden: @rng.below(golden_odds) == 0 })
  }

  @rng.shuffle(edit wave)
  wave
}

fn Tide.wave_size(self, wave: Int) -> Int {
  @first_wave + wave * (@last_wave - @first_wave + 1) / wave_count
}

pub fn deal(tide: Tide, seed: Seed) -> Swarm {
  var dealer = Dealer { rng: random.stream(seed, Int(tide)) }
  opening = dealer.wave(tide.opening)
  dealer.consonants = Bag { contents: consonants }
  var waves = List<List<Drifter>>()
  for wave in 0..wave_count { waves.push(dealer.wave(tide.wave_size(wave))) }
  Swarm { opening, waves }
}
