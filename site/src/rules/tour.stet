// The twelve shores, in the order that they're played. map.stet says how to read the pictures.
import ./grid { Facing }
import ./map
import ./shore { Daylight, Shore }

data Plan {
  name: Text,
  advice: Text,
  daylight: Daylight,
  par: Int,
  facings: List<Facing>,
  picture: Text,
}

pub const count = 12

pub type Number = Int where 1 <= it <= count

pub fn par(number: Number) -> Int { plans[number - 1].par }

pub fn shore(number: Number) -> Shore {
  claim result.game.pulls == []

  Plan { name, advice, daylight, par, facings, picture } = plans[number - 1]
  game = map.read(picture, facings) else panic("a shore's map can't be played")
  Shore { name, advice, daylight, par, game }
}

const plans: List<Plan> = [
  Plan {
    name: "First Steps",
    advice: "Walk both statues onto their platforms, so that they face you. Every pull moves them both. Try left, then right.",
    daylight: :morning,
    par: 5,
    facings: [:south_east, :south_east],
    picture: """
        . . . . . . . . .
       1 . . . 2 . . . . .
      . . . a . . . . . . .
       . . . . . . . . . b
        . . . . . . . . .
         . . . . . . . .
      """,
  },
  Plan {
    name: "About Face",
    advice: "Left and right are the statue's own, so go by the colors. A platform only counts when its statue faces inland.",
    daylight: :morning,
    par: 5,
    facings: [:north, :north],
    picture: """
        . . . . . . . .
       . . . . . . . . .
      . . . . . . . . . .
       . . . a . . . . b
      . 1 . . . . . . . .
       . . . 2 . . . . .
        . . . . . . . .
      """,
  },
  Plan {
    name: "The Stumbling Stone",
    advice: "These two face different ways. A statue that meets a rock stays put, so let one stumble while the other turns.",
    daylight: :morning,
    par: 6,
    facings: [:north_east, :north],
    picture: """
        . . . . . . .
       . . . . . . . .
      . . b . . . a . .
       . . . . . . 1 .
      . . o 2 . . . . .
       . . . . . . . .
        . . . . . . .
      """,
  },
  Plan {
    name: "Elbow Room",
    advice: "When two swings would cross, both statues stay still. Give them room.",
    daylight: :morning,
    par: 7,
    facings: [:south_west, :north],
    picture: """
        . . . . . . .
       . . . . . . . .
      . . . a . . . . .
       . . . . . . . b
        . 1 . . . . .
         . 2 . . o .
          . . . . .
      """,
  },
  Plan {
    name: "Two Stones",
    advice: "Every stumble turns one statue a sixth of the way round from the other. How many do you need?",
    daylight: :afternoon,
    par: 7,
    facings: [:south_west, :north],
    picture: """
        . . . . . . .
       . . . . . . . .
      . . b . . . a . .
       . . . . . . . .
      . . o . . 2 . 1 .
       . . . . o . . .
        . . . . . . .
      """,
  },
  Plan {
    name: "The Elder",
    advice: "The Elder strides three steps at a time, and has few places to go. Plan its road first.",
    daylight: :afternoon,
    par: 8,
    facings: [:north_west, :south_west],
    picture: """
          . . . . . . .
         . . . . . . . .
        . . . . . . . a .
       . . . c . . . . . .
      . . . . . . . . . . .
       . . . o . . . . . 1
      . . . . o . . . 3 . .
       . . . . . . . . . .
        . . . . . . . . .
      """,
  },
  Plan {
    name: "Twins",
    advice: "Either twin can take either platform, but only the rocks can part them.",
    daylight: :afternoon,
    par: 9,
    facings: [:south_east, :north_west],
    picture: """
        . . . . . . .
       . . . . . . . .
      . . a . . a . . .
       . . 1 . . o . .
        . . . o . o 1
         . o . . . .
          . . . . .
      """,
  },
  Plan {
    name: "Three Abreast",
    advice: "Once all three face the same way, they'll keep in step until something stops one.",
    daylight: :afternoon,
    par: 9,
    facings: [:south_east, :north, :north_west],
    picture: """
        . . . . . . . .
       . . . . . . . . .
      . . a . . . . b . a
       . . . . . . . . .
      . . o o 2 . . . . .
       1 . o . . . o 1 .
        . . . . . . . .
         . . . . . . .
      """,
  },
  Plan {
    name: "The Long Wait",
    advice: "A statue that's home early will walk off again, unless a rock holds it there.",
    daylight: :dusk,
    par: 10,
    facings: [:north_east, :north_west],
    picture: """
        . . . . . . . . .
       . . o . . . . . . .
      . . . . . b . . . . b
       . o o . . . . . . .
      . 2 . . . . . . . . .
       . . . . . . . . . .
      . . . . . . . 2 . . .
       . . . . . . . . . .
        . . . . . . . . .
      """,
  },
  Plan {
    name: "Little Legs",
    advice: "The Child has a long way to go. Keep the Elder busy until it catches up.",
    daylight: :dusk,
    par: 13,
    facings: [:north, :south_west],
    picture: """
          . . . . . . .
         . . . . . . . .
        . . . . . . . . .
       . . a . . . . . . c
      . . . . . . . . . . .
       . . . . . o o . . .
      . . 3 . . . . . . . .
       . . . . . . . o o .
        . 1 . . . . . . .
      """,
  },
  Plan {
    name: "Standoff",
    advice: "Two statues in each other's way are as good as a rock, while the third walks on.",
    daylight: :dusk,
    par: 13,
    facings: [:north_east, :south_east, :north_east],
    picture: """
        . . . . . . . .
       . . . . . o . . .
      . a . . . b . . a .
       . . . . . o . . .
      2 . . . . . o 1 . .
       . . . . . o . . .
        . 1 . o . . . .
         . . . . . . .
      """,
  },
  Plan {
    name: "The Whole Family",
    advice: "Child, Watcher and Elder, on two ropes. You'll need everything that you've learned.",
    daylight: :dusk,
    par: 15,
    facings: [:north, :south_east, :north_west],
    picture: """
        . . . . . . . . . . .
       . . . . . . . . . . . .
      . . . . . . . . . . . . .
       . . . c . . . . b . a .
      . . . . . . . . . o . . .
       . . . . . . . . . . 1 .
      . . . . . . . . . . . . .
       . . 2 . . . . . . o o .
        . . . . o . . . . . .
         . . . . . 3 . . . .
      """,
  },
]
