// A sister is about 120 long and 50 high. At the crest, nothing that floats hangs below y = 440,
// and no shadow reaches above 620.
test "eleven sisters keep clear of each other, of what floats at the crest and of the shadows" {
  for tenths in 0..630 {
    places = List.filled_by(11, i => station(i, F64(tenths) / 10.0))
    for i, place in places {
      expect 440.0 < place.y - 25.0 and place.y + 25.0 < 620.0 and 100.0 < place.x < 1100.0
      for other in places[..i] {
        expect (place.x - other.x).abs() > 120.0 or (place.y - other.y).abs() > 50.0
      }
    }
  }
}
