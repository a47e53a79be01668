test "any bytes and any offset give nothing, or words that are safe to print" (
  is_in_name: Bool,
  rest: List<u8>,
  offset: u8,
) {
  index = concat([if is_in_name { `{"icons": {"` } else { "" }, rest])
  if describe_at(index, offset) is some(place) {
    expect not place.chars.any(c => c.is_unsafe_to_print())
  }
}
