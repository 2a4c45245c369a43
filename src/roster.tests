const accepted = Fact.accepted(:v4(1), MonotonicTime.distant_past())

test "each sensor has its own counts, and a snapshot keeps those of its moment" {
  var roster = Roster()
  for sensor in 0..1000 { roster.note("bay-{sensor}", accepted) }
  snapshot = copy roster
  roster.note("fern", accepted)
  for sensor in 0..1000 by 2 { roster.note("bay-{sensor}", :lost) }
  expect snapshot.get("fern") is none and roster.get("fern")?.counts.accepted == 1
  for sensor in 0..1000 {
    expect snapshot.get("bay-{sensor}")?.counts.waiting == 1
    expect roster.get("bay-{sensor}")?.counts.waiting == sensor % 2
  }
}
