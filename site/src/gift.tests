import ./helpers { fullest_childhood, strung, tea_childhood }

fn tea_gift() -> Gift { Gift { name: "Zoë & 美咲 #1?", game: tea_childhood() } }

test "a link from the first release that made them still opens" {
  link = "gift=hN8wKrXBxensUVpvw6sgJiDnvo7lkrIgIzE_TwAMeAAMiwAMngAomgAom4GpOLUCtBY5tQAYdAEYZQIYYQQYdAMYcwUYcQYYcQcYcQgYcQkYcQoYcQsYcQwYcQ0YcQ4YcQ8YcRAYcREYcRIYcRMYcRQYcQEcaf3a1a6"
  expect unwrap(link) == tea_gift()
}

test "a childhood with hundreds of finds comes back whole, from a short link" {
  gift = Gift { name: "", game: fullest_childhood() }
  expect gift.game.finds.size > 200
  expect wrap(gift).size < 1900 and unwrap(wrap(gift)) == gift
}

test "with 200 finds and the longest name, a link has over 100 characters left for the site" {
  name = ("美" + "\u{20d7}".repeat(9)).repeat(24)
  parcel = pack(Gift { name, game: tea_childhood(seed: u32.max_value()) })
  expect name.size == 720 and parcel.finds.size == 5 * 3
  expect seal(Parcel { ..parcel, finds: List.filled(200 * 3, u8(255)) }).size < 1900
}

test "a link that's cut anywhere, or has any character changed or added, is refused" {
  link = wrap(tea_gift())
  for at in 1..link.size {
    expect is_link(link[..at]) and unwrap(link[..at]) is none
    expect unwrap(link[..at] + (if link[at] == 'a' { "b" } else { "a" }) + link[at + 1..]) is none
  }

  expect unwrap(link + "0") is none
}

expect not is_link(each("", "stage", "_=_"))

test "a link for a bracelet of 20 charms is refused" {
  size = each(20, 21)
  parcel = Parcel { name: "", seed: 1, bracelet: strung("q".repeat(size)), finds: [] }
  expect (unwrap(seal(parcel)) is none) == (size == 20)
}

test "a link is refused if its finds break a saved game's rules, though its checksum is right" {
  parcel = pack(tea_gift())
  [tea, eat, ate, east, eats] = parcel.finds.chunks(3).list() else panic("There are five finds.")

  // A code's last digit is its age, so this is EAST's, with the age turned down to 0.
  early_east = [east[0], east[1], east[2] - 1]
  finds = each(
    concat([tea, eat, ate, early_east, eats]),
    concat([tea, eat, tea]),
    concat([eats, east]),
    concat([tea, eat[..2]]),
  )
  expect unwrap(seal(Parcel { ..parcel, finds })) is none
}

test "no finds in a link can make it panic" (finds: List<u8>) {
  _ = unwrap(seal(Parcel { ..pack(tea_gift()), finds }))
}
