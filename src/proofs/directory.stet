// What holds partway through `expand`.
part of directory

spec fn has_met(found: Expansion, address: Address) -> Bool {
  found.visited.has(address) or found.pending.has(address)
}

// Whether an expansion has met just the addresses that it should have by now.
spec fn is_under_way(found: Expansion, search: Search, recipients: [Address]) -> Bool {
  (every recipient in recipients { has_met(found, recipient) })
    and (every address: Address {
      if has_met(found, address) { search.answers.has(address) }
    })
    and (every address, entry in search.answers {
      every nested: Address {
        if found.visited.has(address) and names_list(entry.value, nested) { has_met(found, nested) }
      }
    })
    and every closed: Set<Address> {
      if search.is_closed(closed, recipients) {
        every address: Address {
          if has_met(found, address) { closed.has(address) }
        }
      }
    }
}
