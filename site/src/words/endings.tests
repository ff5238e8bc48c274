expect ["wave", "splash", "jelly", "bay"].map(word => with_s(word))
  == ["waves", "splashes", "jellies", "bays"]

expect ["lift", "bob", "dive", "dry", "flow", "yap", "free", "open"].map(
  word => with_ending(word, "ed")
) == ["lifted", "bobbed", "dived", "dried", "flowed", "yapped", "freed", "opened"]

expect ["swim", "dive", "dry", "tie", "see", "float", "ski"].map(word => with_ending(word, "ing"))
  == ["swimming", "diving", "drying", "tying", "seeing", "floating", "skiing"]

expect with_ending("admit", "ed", is_stressed: true) == "admitted"

expect ["calm", "easy", "gentle", "pale"].map(word => with_ly(word))
  == ["calmly", "easily", "gently", "palely"]
