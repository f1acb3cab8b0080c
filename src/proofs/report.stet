// How a text splits into words.
part of report

// No word is made or broken where two texts meet at a space.
proof fn words_join(a: [u8], b: [u8]) {
  require a.size == 0 or b.size == 0 or a[a.size - 1].is_space() or b[0].is_space()
  claim (a + b).word_list() == a.word_list() + b.word_list()
  decreases a.size

  start = a.word_start(0)
  if start < a.size { words_join(a[a.word_end(start + 1)..], b) }
}

proof fn one_word(left: [u8], word: [u8], right: [u8]) {
  require every c in left + right { c.is_space() }
  require word.size > 0, every c in word { not c.is_space() }
  claim (left + word + right).word_list() == [word]
}
