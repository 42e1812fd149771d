part of consent

proof fn subset_is_counted(part: Set<Address>, whole: Set<Address>) {
  require every address in part { whole.has(address) }
  claim whole.keys().count(address => part.has(address)) == part.size

  spec found = whole.keys().filter(address => part.has(address))
  pigeonhole(found, address => address, part.keys())
  pigeonhole(part.keys(), address => address, found)
}

proof fn signers_gave_the_address(
  town: Town,
  signatures: [Signature],
  entries: [Entry],
  address: Address,
) {
  require entries.size == signatures.size
  require every i, entry in entries {
    entry.signature == signatures[i]
      and (entry.household == address) == addresses.is_meant(town, entry.signature.address, address)
  }

  claim entries.filter(it => it.household == address).map(it => it.signature.name)
    == signatures.filter(it => addresses.is_meant(town, it.address, address)).map(it => it.name)

  if entries.size > 0 {
    signers_gave_the_address(town, signatures[1..], entries[1..], address)
  }
}
