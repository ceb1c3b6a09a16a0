test "the areas keep the positions that disks have been written with" {
  expect Area.all.map(area => area.name)
    == ["log", "fragments", "homes", "parents", "watermark", "editions"]
}
