test "the bytes that were used are let go" {
  var input = Input.new(0)
  unused = each(0, 1, 31)
  for _ in 0..100 {
    input.push(List.filled(50, u8(1)))
    expect input.buffer.size <= 2 * unused + 50
    input.advance(input.bytes().size - unused)
  }
}
