import ./helpers { words_in }

fn question_in(text: Str) -> Text {
  words = words_in(text)
  words[question_start(words)..].map(word => word.written()).join(" ")
}

test "the question is the last sentence that asks, with all that follows it" {
  expect question_in("Tired? Me too. Well, will you stay?") == "Well, will you stay?"
  expect question_in("Hello. Stay the night?! It's cheap.") == "Stay the night?! It's cheap."
  expect question_in("Hello. Did you see Dr. Voss?") == "Did you see Dr. Voss?"
  expect question_in("Sit. Tea? Or coffee?") == "Tea? Or coffee?"
}

test "a hesitation or an initial doesn't cut a question short" {
  question =
    each("Will you marry... Celes?", "Have you met J. A. Voss?", "Is Gen. Leo in the U.S. Army?")
  expect question_in("Hello. {question}") == question
  expect question_in("Well... Will you stay?") == "Will you stay?"
  expect question_in("So do I. Will you stay?") == "Will you stay?"
}

test "a full stop that can't end a sentence doesn't cut a question short" {
  question = each(
    "Will you take this to the old . . . wizard?",
    "Have you come all this way to see...Dr. Voss?",
    "Will you carry this to my old friend—Mr. Voss?",
    "Will you carry this to Madame É. Voss?",
    "Would you like to borrow and read Vol. 2?",
    "Will you sell it for approx. 50 G?",
  )
  expect question_in("Hello. {question}") == question
}

test "a question mark counts though something is written straight after it" {
  question = each(`Will you stay?{heart} It's cheap. Really.`, "Will you stay?...No rush. Really.")
  expect question_in("Hello. {question}") == question
}

test "question marks that stand for a name don't ask anything" {
  expect question_in("Hello. Will you go in? It's ???'s house.")
    == "Will you go in? It's ???'s house."
}

test "with no question mark on the last page, it's the last sentence" {
  expect question_in("Hello. Pick a door.") == "Pick a door."
  expect question_in("Lost?[page]I see. Pick a door.") == "Pick a door."
  expect question_in("Hello. Stay?[page][sound]") == "Stay? [sound]"
  expect question_in("") == ""
}

// README.md gives this rule, which can't tell a name's placeholder from an amount's.
test "an initial straight after a placeholder is read as a price, and ends its sentence" {
  expect question_in(`Are you {hero} J. Voss?`) == "Voss?"
}
