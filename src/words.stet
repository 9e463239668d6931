// Shows that words can be read back from a line that they're joined into.

pub spec fn is_word(text: [u8]) -> Bool {
  text.size > 0 and every byte in text { byte > ' ' }
}

spec fn is_indent(text: [u8]) -> Bool {
  every byte in text { byte == ' ' }
}

pub proof fn joined(indent: [u8], words: [List<u8>]) {
  require is_indent(indent), every word in words { is_word(word) }
  claim (indent + words.join(" ")).word_list() == words
  decreases words.size

  if words.size > 1 {
    first_word(indent, words[0], " " + words[1..].join(" "))
    joined(" ", words[1..])
  }
}

proof fn first_word(indent: [u8], word: [u8], rest: [u8]) {
  require is_indent(indent), is_word(word), rest.size == 0 or rest[0] == ' '
  claim (indent + word + rest).word_list() == [word] + rest.word_list()
}
