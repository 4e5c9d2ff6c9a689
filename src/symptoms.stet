// Groups failed runs by symptom: the same stage, and a similar message.
import ./jobs { Stage }
import ./phrases { Phrases }
import ./sightings { Sighting, Slot, are_in_order, is_history, mentions }
import ./wording { PlainMessage, Wording, are_ascending }

// How many of all the words in two messages have to be in both, as a percentage.
pub type Similarity = Int where 1 <= it <= 100

// Returns the sightings of each symptom, in the order that they were given.
pub fn group(
  take sightings: List<Sighting>,
  phrases: Phrases,
  similarity: Similarity,
) -> List<List<Sighting>> {
  proved require are_in_order(sightings), every sighting in sightings { phrases.knows(sighting) }
  claim every each in result { is_history(each) }
  claim every each in result {
    every sighting in each { (old sightings).has(sighting) }
  }

  claim every slot: Slot {
    result.sum(each => mentions(each, slot)) == mentions(old sightings, slot)
  }

  // Errors in one stage that have the same words are never two symptoms, whichever jobs they hit.
  claim every i, each in result {
    every j, other in result {
      every a in each {
        every b in other {
          if a.stage == b.stage
              and PlainMessage.of(a.message, phrases.ignored).wording().words
                == PlainMessage.of(b.message, phrases.ignored).wording().words {
            i == j
          }
        }
      }
    }
  }

  var catalog = Catalog { similarity }, groups = List<List<Sighting>>()
  var by_phrase = Map<(Stage, Size), Size>()
  for at, sighting in take sightings {
    invariant groups.size == catalog.symptoms.size
    invariant every i in 0..groups.size {
      every member in groups[i] { member.stage == catalog.symptoms[i].stage }
    }

    invariant every each in groups {
      every member in each { (old sightings)[..at].has(member) }
    }

    invariant every slot: Slot {
      groups.sum(each => mentions(each, slot)) == mentions((old sightings)[..at], slot)
    }

    invariant every key, known in by_phrase { is_in_stage(catalog.symptoms, known, key.0) }
    invariant every i in 0..groups.size {
      every member in groups[i] {
        by_phrase.get((member.stage, phrases.number_of(member))) == i
      }
    }

    // "No route to db" may lose a word in the job db, so a phrase is classified only once.
    symptom = by_phrase.get_or_insert_by((sighting.stage, phrases.number_of(sighting)), () => {
      catalog.classify(sighting.stage, phrases.wording_of(sighting))
    })

    if symptom == groups.size { groups.push([]) }
    groups[symptom].push(sighting)
  }

  groups
}

data Symptom { stage: Stage, first_wording: Wording }

// The symptoms so far, numbered from 0. A message is compared only with each one's first message,
// so a chain of small differences can't join unrelated errors.
type Catalog {
  similarity: Similarity,
  symptoms: List<Symptom> = [],
  by_word: Map<(Stage, Text), Listing> = Map(),
  by_key_word: Map<(Stage, Text), List<Size>> = Map(),
  classified: Map<(Stage, List<Text>), Size> = Map(),
}
  claim every key, listing in @by_word {
    every _, listed in listing.by_size { are_in_stage(@symptoms, listed, key.0) }
  }
  claim every key, listed in @by_key_word { are_in_stage(@symptoms, listed, key.0) }
  claim every key, symptom in @classified { is_in_stage(@symptoms, symptom, key.0) }

// The symptoms whose first message has a certain word, by how many words that message has.
data Listing { count: Size = 0, by_size: Map<Size, List<Size>> = Map() }

spec fn are_in_stage(symptoms: [Symptom], listed: [Size], stage: Int) -> Bool {
  every symptom in listed { is_in_stage(symptoms, symptom, stage) }
}

spec fn is_in_stage(symptoms: [Symptom], symptom: Int, stage: Int) -> Bool {
  0 <= symptom < symptoms.size and symptoms[symptom].stage == stage
}

fn Catalog.classify(edit self, stage: Stage, wording: Wording) -> Size {
  claim is_in_stage(@symptoms, result, stage)
  claim (old @symptoms).is_prefix_of(@symptoms)
  claim @symptoms.size == max(old @symptoms.size, result + 1) and result <= old @symptoms.size

  if @classified.get((stage, wording.words)) is some(known) { return known }
  symptom = @earliest_similar(stage, wording) else @add(stage, wording)
  @classified[(stage, wording.words)] = symptom
  symptom
}

fn Catalog.add(edit self, stage: Stage, wording: Wording) -> Size {
  claim result == old @symptoms.size and is_in_stage(@symptoms, result, stage)
  claim (old @symptoms).is_prefix_of(@symptoms) and @symptoms.size == result + 1

  symptom = @symptoms.size
  @symptoms.push(Symptom { stage, first_wording: wording })
  for word in @key_words(stage, wording) {
    @by_key_word.get_or_insert((stage, word), []).push(symptom)
  }

  for word in wording.words {
    edit listing = @by_word.get_or_insert((stage, word), Listing {})
    listing.count += 1
    listing.by_size.get_or_insert(wording.words.size, []).push(symptom)
  }

  symptom
}

fn Catalog.earliest_similar(self, stage: Stage, wording: Wording) -> Size? {
  claim if result is some(symptom) { is_in_stage(@symptoms, symptom, stage) }

  // However many words a message has, it takes no more comparisons than trying every symptom would.
  claim are_similar.calls.size <= @symptoms.size

  var earliest: Size? = none, tried = Set<Size>()
  for listed in @candidates(stage, wording) {
    invariant are_similar.calls.size <= tried.size
    invariant every symptom in tried.keys() { is_in_stage(@symptoms, symptom, stage) }

    for symptom in listed {
      invariant are_similar.calls.size <= tried.size
      invariant every other in tried.keys() { is_in_stage(@symptoms, other, stage) }

      if earliest is some(found) and found <= symptom { break }
      if not tried.add(symptom) { continue }

      proof pigeonhole_in_range(tried.keys(), other => other, 0, @symptoms.size)
      if are_similar(@symptoms[symptom].first_wording, wording, @similarity) { earliest = symptom }
    }
  }

  earliest
}

// Every similar symptom is in one of these lists, each of which is in order. A symptom that's
// longer than this message is found by this one's key words, and any other by its own.
fn Catalog.candidates(self, stage: Stage, wording: Wording) -> List<[Size]> {
  claim every listed in result { are_in_stage(@symptoms, listed, stage) }

  var lists = List<[Size]>()
  for word in wording.words {
    if @by_key_word.get((stage, word)) is some(listed) { lists.push(listed) }
  }

  size = wording.words.size
  for lacked, word in @key_words(stage, wording) {
    listing = @by_word.get((stage, word)) else continue

    // A symptom that has an earlier key word is already listed, so suppose that it lacks those.
    for longer, listed in listing.by_size {
      if size < longer and words_needed(size + longer, @similarity) <= size - lacked {
        lists.push(listed)
      }
    }
  }

  lists
}

// Returns enough of the words that any similar message has one, unless it's shorter. The rarest are
// chosen, so errors that are kept apart by their random names are looked up by those alone.
fn Catalog.key_words(self, stage: Stage, wording: Wording) -> List<Text> {
  size = wording.words.size
  may_lack = size - words_needed(2 * size, @similarity)
  var by_rarity = wording.words.sorted_by(word => @by_word.get((stage, word))?.count else 0)
  by_rarity.truncate(may_lack + 1)
  by_rarity
}

// Takes the sum of two messages' sizes, and returns the least `shared` for which
// shared / (total - shared) reaches the percentage.
fn words_needed(total: Int, similarity: Similarity) -> Int {
  (total * similarity).ceil_div(100 + similarity)
}

spec fn in_both(a: [Text], b: [Text]) -> Int { a.count(word => b.has(word)) }

// The lesser of the first words is in both lists only if it's the first of both.
proof fn the_least_word_decides(a: [Text], b: [Text]) {
  require are_ascending(a), are_ascending(b), a.size > 0, b.size > 0

  claim in_both(a, b)
    == if a[0] < b[0] {
      in_both(a[1..], b)
    } else if a[0] == b[0] {
      1 + in_both(a[1..], b[1..])
    } else {
      in_both(a, b[1..])
    }
}

proof fn no_more_than_either(a: [Text], b: [Text]) {
  require are_ascending(a), are_ascending(b)
  decreases a.size + b.size

  claim in_both(a, b) <= min(a.size, b.size)

  if a.size > 0 and b.size > 0 {
    no_more_than_either(a[1..], b)
    no_more_than_either(a[1..], b[1..])
    no_more_than_either(a, b[1..])
  }
}

// Walks both sorted lists, and stops as soon as too few words are left.
fn are_similar(a: Wording, b: Wording, similarity: Similarity) -> Bool {
  claim result
    == (in_both(a.words, b.words) * 100
      >= (a.words.size + b.words.size - in_both(a.words, b.words)) * similarity)

  total = a.words.size + b.words.size
  var needed = words_needed(total, similarity), in_a = 0, in_b = 0
  while 0 < needed <= min(a.words.size - in_a, b.words.size - in_b) {
    invariant in_both(a.words[in_a..], b.words[in_b..]) - needed
      == in_both(a.words, b.words) - words_needed(total, similarity)

    proof the_least_word_decides(a.words[in_a..], b.words[in_b..])
    if a.words[in_a] < b.words[in_b] {
      in_a += 1
    } else if a.words[in_a] == b.words[in_b] {
      in_a += 1
      in_b += 1
      needed -= 1
    } else {
      in_b += 1
    }
  }

  proof no_more_than_either(a.words[in_a..], b.words[in_b..])
  needed == 0
}
