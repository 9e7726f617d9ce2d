import ./game { Game }

pub type Daylight = morning | afternoon | dusk

// One puzzle. `game` is its start, and `par` is the fewest pulls that win it.
pub data Shore { name: Text, advice: Text, daylight: Daylight, par: Int, game: Game }
