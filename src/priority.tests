test "a listing only waits for those before it, and for longer the more sensors there are" {
  with Listings = new_listings() {
    start = Clock.monotonic()
    times = tasks.map_index(3, _ => {
      expect wait_to_list(100_000)
      (Clock.monotonic() - start).ms()
    })

    expect times.sorted() == [0, 101, 202]
    _ = tasks.sleep(101ms)
    expect Listings.reserve(1ms) == 0s
  }
}
