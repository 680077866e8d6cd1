// The twelve feuds of Brittle Lane. Each is between one house and the next.
import ./edge { Turn }
import ./feud { Feud, Speech, Story }
import ./neighbors { Neighbor }
import ./puzzle { Sketch }
import ./recipe { Recipe }
import ./share { Both }
import ./vector { Vector }
import ./wishes { Wish }

pub const feud_count = 12

// Feuds are numbered from 1.
pub type LaneNumber = Int where 1 <= it <= feud_count

pub fn title(number: LaneNumber) -> Str { plans[number - 1].title }

pub fn open(number: LaneNumber) -> Feud {
  plan = plans[number - 1]
  slab = plan.recipe.pour()
  stroke = plan.stroke.map(((x, y)) => Vector { x: F64(x), y: F64(y) })
  sketch = Sketch { stroke, allowance: plan.allowance, turn: plan.turn }
  wanted = Both { on_table: plan.left.wishes, overhang: plan.right.wishes }
  speeches = Both { on_table: plan.left.speech(number - 1), overhang: plan.right.speech(number) }

  Feud {
    story: Story { title: plan.title, tip: plan.tip, speeches },
    puzzle: puzzle.tested(slab, wanted, sketch) else panic("every feud's answer is tested"),
  }
}

data Case { wishes: List<Wish>, complaint: Text, apology: Text }

fn Case.speech(self, house: Int) -> Speech {
  Speech { neighbor: Neighbor.all[house], complaint: @complaint, apology: @apology }
}

// The answer is to drag the pin through the points of `stroke`, and then turn the slab by `turn`.
data Plan {
  title: Text,
  tip: Text,
  left: Case,
  right: Case,
  recipe: Recipe,
  allowance: Size,
  stroke: List<(Int, Int)>,
  turn: Turn,
}

const plans: List<Plan> = [
  Plan {
    title: "The Hedge",
    tip: "They’ll make up if each gets the piece they want. Drag the ring to turn the slab, then press.",
    left: Case {
      wishes: [:all_of(:almond)],
      complaint: "He clipped my half of the hedge into a duck.",
      apology: "I have grown rather fond of the duck.",
    },
    right: Case {
      wishes: [:all_of(:peanut)],
      complaint: "It is a swan, and she knows it.",
      apology: "Next spring I’ll do you a whole pond.",
    },
    recipe: Recipe { seed: 192, shape: :round, peanuts: 3, almonds: 3 },
    allowance: 80,
    stroke: [],
    turn: 23,
  },
  Plan {
    title: "The Bagpipes",
    tip: "No angle will do. Get close, then drag on the slab to scratch around the stray nut.",
    left: Case {
      wishes: [:all_of(:pistachio)],
      complaint: "She hid my bagpipes in the compost.",
      apology: "I could practice after breakfast.",
    },
    right: Case {
      wishes: [:all_of(:peanut)],
      complaint: "Six in the morning. Every morning.",
      apology: "They do sound better since the compost.",
    },
    recipe: Recipe { seed: 3048, shape: :round, peanuts: 4, pistachios: 3 },
    allowance: 100,
    stroke: [(2, 39), (22, 15), (33, -8), (22, -45)],
    turn: 31,
  },
  Plan {
    title: "The Parking Space",
    tip: "A long scratch beside the edge moves a whole strip of brittle to the other side.",
    left: Case {
      wishes: [:at_least(134)],
      complaint: "His jeep has been in my spot since May.",
      apology: "Keep the spot. I mostly cycle.",
    },
    right: Case {
      wishes: [:exactly(3, :peanut)],
      complaint: "That position was taken fair and square.",
      apology: "I shall withdraw at dawn.",
    },
    recipe: Recipe { seed: 6001, shape: :round, peanuts: 7, bubbles: 2 },
    allowance: 130,
    stroke: [(11, -2), (19, 41), (6, 69), (-27, 94)],
    turn: 67,
  },
  Plan {
    title: "The Borrowed Ladder",
    tip: "Bubbles are weaker than any scratch. The crack will go out of its way for them.",
    left: Case {
      wishes: [:between(90, 104), :exactly(2, :peanut)],
      complaint: "Eleven years she has had my ladder.",
      apology: "I never did care for heights.",
    },
    right: Case {
      wishes: [:all_of(:almond)],
      complaint: "It’s holding up my tomatoes.",
      apology: "Half the tomatoes are yours, Colonel.",
    },
    recipe: Recipe { seed: 9361, shape: :tray, peanuts: 5, almonds: 3, bubbles: 8 },
    allowance: 100,
    stroke: [(-50, -5), (-32, 14), (-13, 19), (9, 21)],
    turn: 15,
  },
  Plan {
    title: "The Rooster",
    tip: "This slab is lopsided, so turning it changes the weights a great deal.",
    left: Case {
      wishes: [:none_of(:peanut), :exactly(3, :pistachio)],
      complaint: "I work nights. His rooster works days.",
      apology: "I suppose he has a fine voice.",
    },
    right: Case {
      wishes: [:between(96, 106)],
      complaint: "Gerald is only expressing himself.",
      apology: "Gerald will be taking up mime.",
    },
    recipe: Recipe { seed: 12068, shape: :egg, peanuts: 4, pistachios: 4, bubbles: 3 },
    allowance: 80,
    stroke: [(23, -18), (10, -36), (-5, -43), (-34, -28)],
    turn: 49,
  },
  Plan {
    title: "The Plum Tree",
    tip: "A trail of bubbles is a scratch that you get for free.",
    left: Case {
      wishes: [:at_least(132), :exactly(2, :peanut)],
      complaint: "My tree, my plums, wherever they land.",
      apology: "Plenty more where those fell from.",
    },
    right: Case {
      wishes: [:exactly(3, :almond)],
      complaint: "They fell on my patio. They are now chutney.",
      apology: "Take a jar. Take six.",
    },
    recipe: Recipe { seed: 15121, shape: :round, peanuts: 5, almonds: 4, bubbles: 2, trails: 2 },
    allowance: 70,
    stroke: [(-46, -3), (-66, -7), (-81, -14), (-98, -25)],
    turn: 49,
  },
  Plan {
    title: "The Wind Chimes",
    tip: "Start and end your scratch near the edge, or the crack may not bother with it.",
    left: Case {
      wishes: [:all_of(:almond), :none_of(:pistachio)],
      complaint: "Somebody has put socks on my wind chimes.",
      apology: "They are very nice socks.",
    },
    right: Case {
      wishes: [:exactly(2, :peanut), :at_least(95)],
      complaint: "Forty-one chimes. I have counted.",
      apology: "It was too quiet without them.",
    },
    recipe: Recipe {
      seed: 18012,
      shape: :triangle,
      peanuts: 4,
      almonds: 3,
      pistachios: 3,
      bubbles: 4,
    },
    allowance: 80,
    stroke: [(24, 0), (14, -23), (0, -26), (-17, -23)],
    turn: 51,
  },
  Plan {
    title: "The Two-Timing Cat",
    tip: "Get the nuts nearly right by turning, and spend the scratch on what’s left.",
    left: Case {
      wishes: [:between(97, 102), :exactly(3, :peanut)],
      complaint: "His name is Biscuit and he lives with me.",
      apology: "So that’s why he is so round.",
    },
    right: Case {
      wishes: [:exactly(2, :almond), :exactly(2, :pistachio)],
      complaint: "Her name is Euclid and she lives with me.",
      apology: "Alternate weekends, then.",
    },
    recipe: Recipe {
      seed: 21286,
      shape: :tray,
      peanuts: 6,
      almonds: 4,
      pistachios: 4,
      bubbles: 5,
      trails: 1,
    },
    allowance: 70,
    stroke: [(45, 5), (32, -7), (20, -12), (0, -3)],
    turn: 50,
  },
  Plan {
    title: "The Barbecue",
    tip: "The crack can only run inside the two dotted lines.",
    left: Case {
      wishes: [:at_most(62), :all_of(:pistachio)],
      complaint: "My laundry smells of brisket.",
      apology: "I admit that it smells delicious.",
    },
    right: Case {
      wishes: [:exactly(3, :peanut)],
      complaint: "The wind does what the wind does.",
      apology: "Sunday. Bring a plate. Bring the laundry.",
    },
    recipe: Recipe { seed: 24064, shape: :pear, peanuts: 4, pistachios: 3, bubbles: 3, trails: 1 },
    allowance: 70,
    stroke: [(2, 14), (24, 15), (42, 14), (63, 1)],
    turn: 19,
  },
  Plan {
    title: "The Garden Gnome",
    tip: "There’s very little scratch this time. Let the bubbles do the work.",
    left: Case {
      wishes: [:exactly(4, :peanut), :none_of(:almond)],
      complaint: "She put my gnome on trial.",
      apology: "He has learned his lesson.",
    },
    right: Case {
      wishes: [:between(126, 136)],
      complaint: "The gnome was trespassing.",
      apology: "The gnome is released for good behavior.",
    },
    recipe: Recipe {
      seed: 27038,
      shape: :round,
      peanuts: 6,
      almonds: 3,
      pistachios: 4,
      bubbles: 4,
      trails: 3,
    },
    allowance: 40,
    stroke: [(-9, -17), (-20, -19), (-29, -16), (-38, -5)],
    turn: 57,
  },
  Plan {
    title: "The Foghorn",
    tip: "A scratch that runs out to the rim needs no way back.",
    left: Case {
      wishes: [:exactly(4, :peanut), :between(78, 86)],
      complaint: "A doorbell should not be heard in Norway.",
      apology: "Objection withdrawn.",
    },
    right: Case {
      wishes: [:all_of(:pistachio), :exactly(2, :almond)],
      complaint: "She is only a small foghorn.",
      apology: "I’ll fit a knocker. A small one.",
    },
    recipe: Recipe {
      seed: 30060,
      shape: :triangle,
      peanuts: 5,
      almonds: 3,
      pistachios: 3,
      bubbles: 3,
      trails: 1,
    },
    allowance: 80,
    stroke: [(18, 45), (43, 22), (39, 9), (28, -4)],
    turn: 39,
  },
  Plan {
    title: "The Original Feud",
    tip: "Everything at once. Take your time.",
    left: Case {
      wishes: [:all_of(:almond), :exactly(4, :peanut)],
      complaint: "She knows what she did in 1987.",
      apology: "I can’t remember either. Dinner?",
    },
    right: Case {
      wishes: [:all_of(:pistachio), :between(108, 122)],
      complaint: "He knows what he did in 1987.",
      apology: "I thought you would never ask.",
    },
    recipe: Recipe {
      seed: 33014,
      shape: :round,
      peanuts: 8,
      almonds: 4,
      pistachios: 5,
      bubbles: 5,
      trails: 2,
    },
    allowance: 100,
    stroke: [(82, -50), (69, -30), (54, -19), (30, -16)],
    turn: 61,
  },
]
