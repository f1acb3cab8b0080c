// How a text splits into words.
part of report

// No word is made or broken where two texts meet at a space.
proof fn words_join(a: [u8], b: [u8]) {
  require a.size == 0 or b.size == 0 or a[a.size - 1].is_space() or b[0].is_space()
  claim (a + b).word_list() == a.word_list() + b.word_list()
  decreases a.size

  start = a.word_start(0)
  if start == a.size {
    spaces_are_skipped(a, b)
  } else {
    end = a.word_end(start + 1)
    prove (a + b).word_start(0) == start
    prove (a + b).word_end(start + 1) == end
    prove (a + b)[end..] == a[end..] + b
    prove (a + b)[start..end] == a[start..end]
    words_join(a[end..], b)
  }
}

proof fn spaces_are_skipped(spaces: [u8], text: [u8]) {
  require every c in spaces { c.is_space() }
  claim (spaces + text).word_list() == text.word_list()

  start = text.word_start(0)
  prove (spaces + text).word_start(0) == spaces.size + start
  if start < text.size {
    end = text.word_end(start + 1)
    prove (spaces + text).word_end(spaces.size + start + 1) == spaces.size + end
    prove (spaces + text)[spaces.size + end..] == text[end..]
    prove (spaces + text)[spaces.size + start..spaces.size + end] == text[start..end]
  }
}

proof fn one_word(left: [u8], word: [u8], right: [u8]) {
  require every c in left + right { c.is_space() }
  require word.size > 0, every c in word { not c.is_space() }
  claim (left + word + right).word_list() == [word]

  spaces_are_skipped(left, word + right)
  words_join(word, right)
  prove word.word_start(0) == 0 and word.word_end(1) == word.size
  prove right.word_start(0) == right.size
}
