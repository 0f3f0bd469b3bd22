// Lists, as they're said.

// As in "Fern, Edie and Dot".
pub fn listed(words: [Text]) -> Text {
  if words.size < 2 { return words.join("") }
  "{words[..words.size - 1].join(", ")} and {words[words.size - 1]}"
}

expect listed(["Fern"]) == "Fern" and listed(["Fern", "Edie", "Dot"]) == "Fern, Edie and Dot"
