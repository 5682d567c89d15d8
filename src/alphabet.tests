expect units("thoughtless").join(" ") == "th ough t l e ss"
expect units("créée").join(" ") == "c r éé e"

test "units spell the word" (word: Text) { expect units(word).join("") == word }
