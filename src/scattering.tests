import ./model

fn marked(typed: Str, phrase: Str) -> List<Size>? {
  positions(typed.char_list(), phrase.char_list())
}

test marked {
  "york ne", "new york"             => [0, 1, 4, 5, 6, 7]
  " -y,,n ", "new-york"             => [0, 4]
  "ork new", "new york"             => none
  "news", "new york"                => none
  "wa wa", "walla walla"            => [0, 1, 6, 7]
  "wa wa", "walla"                  => none
  "san santa", "santa ana san jose" => [0, 1, 2, 3, 4, 10, 11, 12]
  "s san", "santa ana san jose"     => [0, 1, 2, 10]
}

test "words are placed whenever there's any way to, and marked as the model marks them" {
  set_time_limit(120s)
  for key in model.all_words("ab ", 6) {
    for typed in model.all_words("ab ", 5).filter(text => text.any(letter => letter != ' ')) {
      found = positions(typed, key)
      expect (found is not none) == model.is_scattered_by_trying(typed, key)
      expect (found is not none) == model.is_scattered(typed, key)
      if found is some(marks) {
        expect marks.map(at => Int(at)) == model.scattered_marks(typed, key)
      }
    }
  }
}
