test "a listing only waits for those before it, and for longer the more sensors there are" {
  with Listings = new_listings() {
    start = Clock.monotonic()
    times = tasks.map_index(3, _ => {
      expect wait_to_list(100_000)
      (Clock.monotonic() - start).ms()
    })

    expect times.sorted() == [0, 100, 200]
    _ = tasks.sleep(100ms)
    expect Listings.reserve(1ms) == 0s
  }
}
