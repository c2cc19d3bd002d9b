// Gathers the rows of the graves file and the burials file by grave.
import unicode
import ./cemetery { BadCell, Burial, Content, Grave, Listing, Record, Unlisted }
import ./names { are_alike, is_same_grave, key_of, likeness_of }

part proofs/register

pub spec fn has_no_repeats(graves: [Grave]) -> Bool {
  every j in 0..graves.size {
    every i in 0..j { not is_same_grave(graves[i].name, graves[j].name) }
  }
}

pub spec fn listings_of(name: Str, records: [Record]) -> [Listing] {
  records.flat_map(
    record => if is_same_grave(record.name, name) and record.content is :listing(listing) {
      [listing]
    } else {
      []
    }
  )
}

pub spec fn burials_of(name: Str, records: [Record]) -> [Burial] {
  records.flat_map(
    record => if is_same_grave(record.name, name) and record.content is :burial(burial) {
      [burial]
    } else {
      []
    }
  )
}

pub spec fn bad_cells_of(name: Str, records: [Record]) -> [BadCell] {
  records.flat_map(
    record => if is_same_grave(record.name, name) and record.content is :unreadable(cells) {
      cells
    } else {
      []
    }
  )
}

// Whether a grave has each of the records that name it, once and in order, and no others.
pub spec fn is_gathered_from(grave: Grave, records: [Record]) -> Bool {
  grave.listings == listings_of(grave.name, records)
    and grave.burials == burials_of(grave.name, records)
    and grave.bad_cells == bad_cells_of(grave.name, records)
}

pub spec fn is_in_graves_file(name: Str, records: [Record]) -> Bool {
  any record in records {
    is_same_grave(record.name, name) and record.is_from_graves_file()
  }
}

fn is_listed(grave: Grave) -> Bool {
  not grave.listings.is_empty() or grave.bad_cells.any(cell => cell.file is :graves)
}

spec fn is_first_line(line: Int, burials: [Burial], bad_cells: [BadCell]) -> Bool {
  ((any burial in burials { burial.line == line }) or any cell in bad_cells { cell.line == line })
    and (every burial in burials { line <= burial.line })
    and every cell in bad_cells { line <= cell.line }
}

spec fn is_unlisted_in(other: Unlisted, records: [Record]) -> Bool {
  not is_in_graves_file(other.name, records)
    and (any record in records { record.name == other.name })
    and is_first_line(
      other.line,
      burials_of(other.name, records),
      bad_cells_of(other.name, records),
    )
}

// Whether a listed grave's lookalikes are all the unlisted graves that are like it, and no others.
// Any other grave has none.
spec fn has_its_lookalikes(grave: Grave, records: [Record]) -> Bool {
  if not is_in_graves_file(grave.name, records) { return grave.lookalikes.size == 0 }
  (every other in grave.lookalikes {
    is_unlisted_in(other, records) and are_alike(other.name, grave.name)
  })
    and every record in records {
      if are_alike(record.name, grave.name) and not is_in_graves_file(record.name, records) {
        any other in grave.lookalikes { is_same_grave(other.name, record.name) }
      }
    }
}

fn as_unlisted(grave: Grave) -> Unlisted {
  claim result.name == grave.name and is_first_line(result.line, grave.burials, grave.bad_cells)

  lines = grave.burials.map(burial => burial.line) + grave.bad_cells.map(cell => cell.line)
  Unlisted { name: grave.name, line: lines.min() else panic("some row names each grave") }
}

type UnlistedByLikeness = Map<Text, List<Unlisted>>

spec fn has_only_unlisted(unlisted: UnlistedByLikeness, records: [Record]) -> Bool {
  every likeness, group in unlisted {
    every other in group {
      likeness_of(other.name) == likeness and is_unlisted_in(other, records)
    }
  }
}

spec fn has_name(unlisted: UnlistedByLikeness, name: Str) -> Bool {
  likeness_of(name) is some(likeness)
    and unlisted.get(likeness) is some(group)
    and any other in group { is_same_grave(other.name, name) }
}

spec fn are_unlisted_of(unlisted: UnlistedByLikeness, records: [Record]) -> Bool {
  has_only_unlisted(unlisted, records) and every record in records {
    is_in_graves_file(record.name, records) or has_name(unlisted, record.name)
  }
}

// `records` is all that has been added. Only proofs use it, so it takes no memory. A grave's
// lookalikes depend on both files, so they're left out of `by_key`, and added as it's handed out.
pub type Register { by_key: Map<Text, Grave>, pub readonly records: ProofOnly<List<Record>> }
  claim every key, grave in @by_key { key_of(grave.name) == key }
  claim every _, grave in @by_key { is_gathered_from(grave, @records) }
  claim every _, grave in @by_key { is_listed(grave) == is_in_graves_file(grave.name, @records) }
  claim every _, grave in @by_key { grave.lookalikes.size == 0 }
  claim every _, grave in @by_key {
    any record in @records { record.name == grave.name }
  }
  claim every record in @records { key_of(record.name) is some(key) and @by_key.has(key) }

pub fn Register.new() -> Register {
  claim result.records.size == 0

  Register { by_key: Map(), records: proof_only([]) }
}

pub fn Register.add(edit self, name: Str, take content: Content) {
  claim @records == old @records + [Record { name, content: old content }]

  key = key_of(name) else panic("every name has a key")
  spec before = @records
  spec record = Record { name, content }
  proof an_unnamed_grave_is_empty(name, before)
  @records = proof_only(before + [record])

  edit grave = @by_key.get_or_insert_by(key, () => Grave { name })
  match take content {
    :listing(listing) => grave.listings.push(listing)
    :burial(burial) => grave.burials.push(burial)
    :unreadable(cells) => grave.bad_cells.append(cells)
  }

  prove is_gathered_from(grave, @records)
  prove every other_key, other in (old self).by_key {
    other_key == key or is_gathered_from(other, @records)
  } by {
    one_more_record(other.name, before, record)
  }

  prove every _, other in @by_key {
    is_listed(other) == is_in_graves_file(other.name, @records)
  } by {
    listed_means_in_graves_file(other, @records)
  }
}

fn Register.unlisted_by_likeness(self) -> UnlistedByLikeness {
  claim are_unlisted_of(result, @records)

  var unlisted = UnlistedByLikeness()
  for _, grave in @by_key {
    invariant has_only_unlisted(unlisted, @records)
    invariant every key, done in @by_key {
      _rest.has(key) or is_listed(done) or has_name(unlisted, done.name)
    }

    if is_listed(grave) { continue }

    likeness = likeness_of(grave.name) else panic("every name has a likeness")
    unlisted.get_or_insert(likeness, []).push(as_unlisted(grave))
  }

  unlisted
}

fn Register.with_lookalikes(self, grave: Grave, unlisted: UnlistedByLikeness) -> Grave {
  claim result == Grave { ..grave, lookalikes: result.lookalikes }
  claim if are_unlisted_of(unlisted, @records)
      and is_gathered_from(grave, @records)
      and grave.lookalikes.size == 0 {
    has_its_lookalikes(result, @records)
  }

  if unlisted.is_empty() or not is_listed(grave) { return grave }

  likeness = likeness_of(grave.name) else panic("every name has a likeness")
  Grave { ..grave, lookalikes: unlisted.get(likeness) else [] }
}

// Lists the graves in the order in which they were first named.
pub fn Register.graves(self) -> List<Grave> {
  claim every grave in result { is_gathered_from(grave, @records) }
  claim every grave in result { has_its_lookalikes(grave, @records) }
  claim every record in @records {
    any grave in result { is_same_grave(grave.name, record.name) }
  }

  claim every grave in result {
    any record in @records { record.name == grave.name }
  }

  claim has_no_repeats(result)

  unlisted = @unlisted_by_likeness()
  @by_key.map((_, grave) => @with_lookalikes(grave, unlisted))
}

// A grave that neither file names has no records, and so goes for review.
fn Register.find(self, name: Str, key: Str) -> Grave {
  proved require key_of(name) == key
  claim key_of(result.name) == key and is_gathered_from(result, @records)
  claim result.lookalikes.size == 0
  claim every _, grave in @by_key {
    if is_same_grave(grave.name, result.name) { grave == result }
  }

  @by_key.get(key) else Grave { name }
}

// Returns the graves with these names, once each.
pub fn Register.select(self, names: [Text]) -> List<Grave> {
  claim every grave in result { is_gathered_from(grave, @records) }
  claim every grave in result { has_its_lookalikes(grave, @records) }
  claim every name in names {
    any grave in result { is_same_grave(grave.name, unicode.trim(name)) }
  }

  claim every grave in result {
    any name in names { is_same_grave(grave.name, unicode.trim(name)) }
  }

  claim has_no_repeats(result)

  // A chosen grave is just as it is in the full list.
  spec full_list = @graves()
  claim every chosen in result {
    every grave in full_list {
      if is_same_grave(grave.name, chosen.name) { grave == chosen }
    }
  }

  unlisted = @unlisted_by_likeness()

  // Without this step, the last claim takes a minute to prove.
  prove every grave in full_list {
    any _, kept in @by_key {
      grave == @with_lookalikes(kept, unlisted) and grave.name == kept.name
    }
  }

  var keys = Set<Text>(), graves = List<Grave>()
  for at, typed in names {
    invariant every key: Text {
      keys.has(key) == any grave in graves { key_of(grave.name) == key }
    }

    invariant every name in names[..at] {
      key_of(unicode.trim(name)) is some(key) and keys.has(key)
    }

    invariant has_no_repeats(graves)
    invariant every chosen in graves {
      every _, grave in @by_key {
        if is_same_grave(grave.name, chosen.name) { chosen == @with_lookalikes(grave, unlisted) }
      }
    }

    name = unicode.trim(typed)
    key = key_of(name) else panic("every name has a key")
    if keys.add(key) { graves.push(@with_lookalikes(@find(name, key), unlisted)) }
  }

  graves
}

// Lists the names that the burials file has, and the graves file doesn't.
pub fn Register.unlisted_names(self) -> List<Text> {
  claim if @graves() returns graves {
    every name: Text {
      result.has(name)
        == any grave in graves { grave.name == name and not is_in_graves_file(name, @records) }
    }
  }

  @by_key.filter_map((_, grave) => if is_listed(grave) { none } else { grave.name })
}
