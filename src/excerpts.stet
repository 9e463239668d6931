// Shows that one list of lines is another with some of them left out.

// Every line of the excerpt is a line of the whole, in the same order.
pub spec fn is_excerpt(excerpt: [Text], whole: [Text]) -> Bool {
  decreases whole.size

  if excerpt.size == 0 { return true }
  if whole.size == 0 { return false }
  is_excerpt(excerpt, whole[1..])
    or (excerpt[0] == whole[0] and is_excerpt(excerpt[1..], whole[1..]))
}

pub proof fn of_itself(whole: [Text]) { claim is_excerpt(whole, whole) }

pub proof fn joined(first: [Text], first_whole: [Text], second: [Text], second_whole: [Text]) {
  require is_excerpt(first, first_whole), is_excerpt(second, second_whole)
  claim is_excerpt(first + second, first_whole + second_whole)
  decreases first_whole.size

  if first_whole.size > 0 {
    if is_excerpt(first, first_whole[1..]) {
      joined(first, first_whole[1..], second, second_whole)
    } else {
      joined(first[1..], first_whole[1..], second, second_whole)
    }
  }
}

pub proof fn at_the_start(start: [Text], whole: [Text]) {
  require start.size <= whole.size, whole[..start.size] == start
  claim is_excerpt(start, whole)
}

pub proof fn part_by_part(parts: [List<Text>], wholes: [List<Text>]) {
  require parts.size == wholes.size, every at, part in parts { is_excerpt(part, wholes[at]) }
  claim is_excerpt(parts.flat_map(part => part), wholes.flat_map(whole => whole))
  decreases parts.size

  if parts.size > 0 {
    part_by_part(parts[1..], wholes[1..])
    joined(
      parts[0],
      wholes[0],
      parts[1..].flat_map(part => part),
      wholes[1..].flat_map(whole => whole),
    )
  }
}
