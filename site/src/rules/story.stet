// The bear's life, told by the tag that's tied to him at each visit. Visits count from 0.
import ./wear { Puzzle, Recipe }

const first_seed = 100

pub data Chapter { year: Int, writer: Text, note: Text, thanks: Text, recipe: Recipe }

const chapters: List<Chapter> = [
  Chapter {
    year: 1961,
    writer: "Nell, aged 6",
    note: "Humphrey went through the bramble hedge first, to see if it was safe. It was not. Please can you make him better?",
    thanks: "He says it didn't hurt a bit. We go round by the gate now.",
    recipe: Recipe { clusters: [3, 2], excess: 0, spare_thread: 10 },
  },
  Chapter {
    year: 1964,
    writer: "Nell, aged 9",
    note: "We have a puppy now. He is very sorry. Mum says thread is dear, so please trim your scraps.",
    thanks: "Humphrey has forgiven the puppy, but he sleeps on the top bunk.",
    recipe: Recipe { clusters: [3, 2, 2], excess: 50, spare_thread: 14 },
  },
  Chapter {
    year: 1973,
    writer: "Nell",
    note: "I'm far too old for a bear, of course. But the moths have been at him, and he can't go to college looking like this.",
    thanks: "It turns out that everyone on my corridor has brought one. Mine is the best dressed.",
    recipe: Recipe { clusters: [3, 3, 2], excess: 50, spare_thread: 13 },
  },
  Chapter {
    year: 1979,
    writer: "Nell",
    note: "Eleven countries, strapped to the outside of a rucksack. Most of this was one goat.",
    thanks: "Just in time. He had a seat in the front row at the wedding.",
    recipe: Recipe { clusters: [4, 3, 2], excess: 55, spare_thread: 12 },
  },
  Chapter {
    year: 1989,
    writer: "Tom, aged 7",
    note: "He was Mum's but now he is a stunt bear. The parachute did not open. Four times.",
    thanks: "Mum says he has retired from stunts. He is in charge of mission control.",
    recipe: Recipe { clusters: [3, 3, 2, 2], excess: 55, spare_thread: 12 },
  },
  Chapter {
    year: 2006,
    writer: "Nell",
    note: "I found him in the attic when Tom moved out. A family of mice had found him first. The house is very quiet.",
    thanks: "He has the chair by the window. We do the crossword.",
    recipe: Recipe { clusters: [5, 3, 3], excess: 60, spare_thread: 10 },
  },
  Chapter {
    year: 2019,
    writer: "Tom",
    note: "Mum had six weeks in hospital, and held on to him for all of them. She's mended now. It's his turn.",
    thanks: "They're both home, and comparing stitches.",
    recipe: Recipe { clusters: [4, 3, 2, 2], excess: 60, spare_thread: 10 },
  },
  Chapter {
    year: 2026,
    writer: "Ivy, aged 6",
    note: "Granny Nell gave me Humphrey to keep. There is a hedge at the end of her garden. He went through first, to see if it was safe.",
    thanks: "Granny laughed until she cried. Then she told me about every patch.",
    recipe: Recipe { clusters: [4, 3, 3, 2], excess: 60, spare_thread: 9 },
  },
]

// After the story, he comes back every year with one of these.
const later_notes: List<Text> = [
  "Another year, another few holes. He won't tell us how he got them.",
  "He went camping. He would like it known that he didn't enjoy it.",
  "The new kitten loves him very much, with all of her claws.",
  "Nothing happened to him at all this year. He's just been hugged a lot.",
  "Somebody put him through a hot wash. We aren't naming names.",
]

pub fn chapter(visit: Size) -> Chapter {
  if chapters.get(visit) is some(written) { return written }

  extra = visit - chapters.size
  Chapter {
    year: chapters[chapters.size - 1].year + 1 + extra,
    writer: "Humphrey's family",
    note: later_notes[extra % later_notes.size],
    thanks: "He's more patch than bear by now, and we wouldn't change a stitch.",
    recipe: chapters[chapters.size - 1 - extra % 4].recipe,
  }
}

// Everyone gets the same puzzles, so friends can compare their thread.
pub fn puzzle(visit: Size) -> Puzzle { wear.puzzle(chapter(visit).recipe, first_seed + visit) }
