test "a code has 20 digits, and each of them can be any digit" {
  codes = List.filled_by(1_000, _ => Code.draw().digits)
  expect codes.all(code => code.size == 20 and code[..10] != code[10..])
  for place in 0..20 {
    expect Set.of(codes.map(code => code[place])) == Set.of("0123456789".bytes)
  }
}
