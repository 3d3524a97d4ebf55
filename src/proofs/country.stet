// Lemmas about the ids that are left when a network is removed.
part of country

proof fn others_remain(ids: [NetworkId], removed: NetworkId) {
  about remaining
  claim every id: NetworkId {
    id == removed or remaining(ids, removed).has(shifted(id, removed)) == ids.has(id)
  }
}

proof fn remaining_are_networks(ids: [NetworkId], removed: NetworkId, count: Size) {
  about remaining(ids, removed), are_networks(ids, count)

  require removed < count, are_networks(ids, count)

  claim are_networks(remaining(ids, removed), count - 1)
  claim if has_all(ids, count) { has_all(remaining(ids, removed), count - 1) }

  prove if has_all(ids, count) {
    every id in 0..count - 1 {
      ids.has(id)
        and ids.has(id + 1)
        and remaining(ids, removed).has(shifted(if id < removed { id } else { id + 1 }, removed))
    }
  }
}
