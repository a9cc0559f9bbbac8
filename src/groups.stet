// Puts a file's unblanked bytes in the order to try blanking them in.

pub type Groups { places: List<u32> }

pub fn Groups.count(self) -> Size { @places.size }

// Returns the places of `count` groups, or of as many as there are.
pub fn Groups.places_in(self, first: Size, count: Size) -> [u32] {
  @places[first..].first_items(count)
}

// Each byte is a group of its own.
pub fn singles(bytes: [u8], blank: u8, is_backward: Bool) -> Groups {
  var places = List<u32>()
  for at, byte in bytes {
    if byte != blank { places.push(u32(at)) }
  }

  if is_backward { places.reverse() }
  Groups { places }
}
