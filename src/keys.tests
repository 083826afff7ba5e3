import ./model

test "every character is folded, dropped or kept as the rules say" {
  for code in 0..=0x10ffff {
    letter = Char.of(u32(code)) else continue
    expect fold(letter) == model.key_letter(letter)
  }
}
