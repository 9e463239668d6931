// The rules for a vehicle's ID: which words can be one, and which two are a repeat.
import ../train { Block, Locomotive }
import ../words { is_word }
import ./mistakes { Mistake, unexpected }

pub fn read_id(word: Str) -> Str {
  claim if succeeds { result == word and is_word(word) }

  // An ID needs a digit, or "PSLX 101" would quietly become two cars.
  is_plain = word.bytes.all(byte => byte.is_letter() or byte.is_digit() or byte == '-')
  if is_plain and word.bytes.any(byte => byte.is_digit()) { return word }
  fail unexpected(word, "an ID in one word, such as PSLX101")
}

// Refuses "GRNX201-GRNX224" and "24", which would each quietly become one car.
pub fn read_car_id(word: Str) -> Str {
  claim if succeeds { result == word and is_word(word) and names_one_car(word) }

  id = read_id(word)
  first_digit = id.bytes.find_where(byte => byte.is_digit()) else panic("an ID has a digit")
  if id[0].is_letter() and not id.bytes[first_digit..].has('-') { return id }
  rule = "An ID begins with a letter, and has no hyphen after a digit"
  fail Mistake { message: "'{id}' isn't one car's ID, so list each car. {rule}" }
}

// IDs have the same key if they differ only in case, or in hyphens before their first digit.
pub fn id_key(id: [u8]) -> List<u8> {
  first_digit = id.find_where(byte => byte.is_digit()) else id.size
  (id[..first_digit].filter(byte => byte != '-') + id[first_digit..]).upper_ascii()
}

// Says that each ID is one word, and so can be read back from a printed list.
pub spec fn has_word_ids(locomotives: [Locomotive], blocks: [Block]) -> Bool {
  (every locomotive in locomotives { is_word(locomotive.vehicle.id) }) and every block in blocks {
    every car in block.cars { is_word(car.id) }
  }
}

// Says that an ID begins with a letter and has no hyphen anywhere after a digit, and so is neither
// a count of cars nor a range.
pub spec fn names_one_car(id: [u8]) -> Bool {
  id.size > 0 and id[0].is_letter() and every at, byte in id {
    byte != '-' or every before in 0..at { not id[before].is_digit() }
  }
}

pub spec fn has_single_cars(blocks: [Block]) -> Bool {
  every block in blocks {
    every car in block.cars { names_one_car(car.id) }
  }
}

pub spec fn cars_named(blocks: [Block], id: Str) -> Int {
  blocks.sum(block => block.cars.count(car => car.id == id))
}
