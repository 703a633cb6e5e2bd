fn contacts_of(meetings: [(DeviceId, DeviceId)]) -> Contacts {
  var contacts = Contacts()
  for (a, b) in meetings { contacts.add(a, b) }
  contacts
}

test "a chain runs either way, and needs every device on it to be a carrier" {
  contacts = contacts_of([(0, 1), (2, 1), (2, 3)])
  expect contacts.has_chain([0], 3, [0, 1, 2, 3]) and contacts.has_chain([3], 0, [3, 1, 2, 0])
  left_out = each(0..4)
  everyone: List<DeviceId> = [0, 1, 2, 3]
  expect not contacts.has_chain([0], 3, everyone.filter(device => device != left_out))
}

test "a longer chain is found when the short one isn't permitted" {
  contacts = contacts_of([(0, 1), (1, 4), (0, 2), (2, 3), (3, 4)])
  expect contacts.has_chain([0], 4, [0, 2, 3, 4])
}

test "a carrier that has met nobody has a chain only to itself" {
  expect Contacts().has_chain([0], 0, [0]) and not Contacts().has_chain([0], 1, [0, 1])
}

test "a chain may begin at any of the starts that's a carrier" {
  contacts = contacts_of([(0, 1), (1, 2), (2, 3)])
  expect contacts.has_chain([0, 2], 3, [0, 2, 3])
  expect not contacts.has_chain([0, 2], 3, [0, 1, 3]) and not contacts.has_chain([], 3, [3])
}
