log 0 obR5uhQABgAAAAAAAABzdGF0dXRlcywgZm9ybWF0IDQAAQ==
log 1 fal5UhQABQAAAAAAAABzdGF0dXRlcywgZm9ybWF0IDQAAQ==
log 2 UzX5sPIABgAAAAAAAAACAAAAAAAAAAABAAAAEQgAAAAAAAAABQAAAAAAAAABAgAAACAAAAAAAQAAAAEAAAAAAAAAAAAAAAEAAAABAAAAAQAAAAEBAABnZwAOAAEAAQAAAAAAAAARABEAAQECAAAAAAAAAEFjdDcADgACAQUAAAAAAAAAKQAOAAMBBgAAAAAAAAAJAAkAAAIAAAAJAAkAAAMAAAAJAAkAAAQAAAARABEAAQEHAAAAAAAAAExhdwUKAAARBwAAAAAAAAAFAAAAAAAAAAEFAAAAGA0AAAAAAAAACQAAAAAAAAABAAAAAAAAAAUBAACoAQAAAAAAAACA
log 3 s4+GEPIABgAAAAAAAAACAAAAAAAAAAAAAAAAAACAAAAAAAAAAAD9/////////wAAAAAAAAAAAAAAAAAAAAD//////////wEAAAAAAAAAAAAAAAAAAAD//////////wIAAAAAAAAAAAAAAAAAAAABAAAAAAAAAP3/////////CgAAAAAAAAABAAAAAAAAAP7/////////BQAAAAAAAAACAAAAAAAAAP3/////////CwAAAAAAAAAFCwAAHAAAAAABAAAAAQAAAAAAAAAAAAAAAQAAAAEAAAAFDAAAVlYADgABAAEAAAAAAAAAEQARAAEBAgAAAAAAAABBY3Q3AA4AAg==
log 4 fxcs6ukABgAAAAAAAAACAAAAAAAAAAEBBQAAAAAAAAApAA4AAwEGAAAAAAAAAAkACQAAAgAAAAkACQAAAwAAAAkACQAABAAAAAUIAACoAQIAAAAAAAAA/v////////8DAAAAAAAAAAMAAAAAAAAA/v////////8EAAAAAAAAAAkAAAAAAAAA/f////////8MAAAAAAAAAAkAAAAAAAAA/v////////8CAAAAAAAAABEAAAAAAAAA/v///////////////////xkAAAAAAAAA/v////////8GAAAAAAAAACEAAAAAAAAA/v////////8H
log 5 gnTY1vIABQAAAAAAAAACAAAAAAAAAABoaXZlIGhpdmUgaGl2ZSAFAQAAeAAAAAAAAACAAAAAAAAAAIAAAAAAAAAAAP3/////////AAAAAAAAAAAAAAAAAAAAAP//////////AQAAAAAAAAAAAAAAAAAAAP//////////AgAAAAAAAAAAAAAAAAAAAAEAAAAAAAAA/v////////8FAAAAAAAAAAUGAAC0ATwAPAAEAQAAAAAAAAAAYmVlIGJlZSBiZWUgYmVlIGJlZSBiZWUgYmVlIGJlZSBiZWUgYmVlIGJlZSBiZTwAPAAEAQAAAAAAAAAAZSBiZWUgYmVlIGJlZQ==
log 6 dWqM4/IABQAAAAAAAAACAAAAAAAAAAAgYmVlIGJlZSBiZWUgYmVlIGJlZSBiZWUgYmVlIGJlZSA8ADwABAEAAAAAAAAAAGJlZSBiZWUgYmVlIGJlZSBiZWUgYmVlIGJlZSBiZWUgYmVlIGJlZSBiZWUgYmUFAAAAGAoAAAAAAAAACQAAAAAAAAABAAAAAAAAAAUHAABqPAA8AAQBAAAAAAAAAABlIGJlZSBiZWUgYmVlIGJlZSBiZWUgYmVlIGJlZSBiZWUgYmVlIGJlZSBiZWUgLgAuAAQBAAAAAAAAAABiZWUgYmVlIGJlZSBiZWUgYmVlIGJlZSBiZWUgYmVlIA==
log 7 3ZykFtQABQAAAAAAAAACAAAAAAAAAAEFCAAAkAECAAAAAAAAAP7/////////AwAAAAAAAAADAAAAAAAAAP7/////////BAAAAAAAAAAJAAAAAAAAAP7/////////AgAAAAAAAAARAAAAAAAAAP7///////////////////8ZAAAAAAAAAP7/////////BgAAAAAAAAAhAAAAAAAAAP7/////////BwAAAAAAAAAFCQAAMAAAAAAAAACAAAAAAAAAAIABAAAAAAAAAAIAAAAAAAAA/v////////8I
fragments 0 ge0YbhEABQAAAAAAAAAHAAAAAAAAAAUAAAAAAAAAAQ==
fragments 1 B5avu1YABQAAAAAAAABWAA4AAQABAAAAAAAAABEAEQABAQIAAAAAAAAAQWN0NwAOAAIBBQAAAAAAAAApAA4AAwEGAAAAAAAAAAkACQAAAgAAAAkACQAAAwAAAAkACQAABA==
fragments 2 e/l0xfAABQAAAAAAAAA8ADwABAEAAAAAAAAAAGhpdmUgaGl2ZSBoaXZlIGhpdmUgaGl2ZSBoaXZlIGhpdmUgaGl2ZSBoaXZlIGg8ADwABAEAAAAAAAAAAGl2ZSBoaXZlIGhpdmUgaGl2ZSBoaXZlIGhpdmUgaGl2ZSBoaXZlIGhpdmUgaGk8ADwABAEAAAAAAAAAAHZlIGhpdmUgaGl2ZSBoaXZlIGhpdmUgaGl2ZSBoaXZlIGhpdmUgaGl2ZSBoaXY8ADwABAEAAAAAAAAAAGUgaGl2ZSBoaXZlIGhpdmUgaGl2ZSBoaXZlIGhpdmUgaGl2ZSBoaXZlIGhpdmU=
fragments 3 tYWlt7QABQAAAAAAAAA8ADwABAEAAAAAAAAAACBoaXZlIGhpdmUgaGl2ZSBoaXZlIGhpdmUgaGl2ZSBoaXZlIGhpdmUgaGl2ZSA8ADwABAEAAAAAAAAAAGhpdmUgaGl2ZSBoaXZlIGhpdmUgaGl2ZSBoaXZlIGhpdmUgaGl2ZSBoaXZlIGg8ADwABAEAAAAAAAAAAGl2ZSBoaXZlIGhpdmUgaGl2ZSBoaXZlIGhpdmUgaGl2ZSBoaXZlIGhpdmUgaGk=
fragments 4 uYSgRGoABQAAAAAAAAA8ADwABAEAAAAAAAAAAHZlIGhpdmUgaGl2ZSBoaXZlIGhpdmUgaGl2ZSBoaXZlIGhpdmUgaGl2ZSBoaXYuAC4ABAEAAAAAAAAAAGUgaGl2ZSBoaXZlIGhpdmUgaGl2ZSBoaXZlIGhpdmUg
homes 0 EThxOxwABQAAAAAAAAAAAAAAAQAAAAEAAAAAAAAAAAAAAAEAAAAB
parents 0 3NKfoxQABQAAAAAAAAAAAAAAAAAAAAEAAAABAAAAAQ==
watermark 0 PX1XawgABQAAAAAAAAAI
editions 0 ZU6wdRgABQAAAAAAAAAKAAAAAAAAAAkAAAAAAAAAAQ==
editions 1 CUe+gHgABQAAAAAAAAAAAAAAAAAAgAAAAAAAAACAAAAAAAAAAAD9/////////wAAAAAAAAAAAAAAAAAAAAD//////////wEAAAAAAAAAAAAAAAAAAAD//////////wIAAAAAAAAAAAAAAAAAAAABAAAAAAAAAP7/////////BQ==
editions 2 cWXOk1YAAgAAAAAAAABWAA4AAQABAAAAAAAAABEAEQABAQIAAAAAAAAAQWN0NwAOAAIBAwAAAAAAAAApAA4AAwEEAAAAAAAAAAkACQAAAgAAAAkACQAAAwAAAAkACQAABA==
editions 3 sMI9rRQAAgAAAAAAAAAAAAAAAQAAAAEAAAABAAAAAQ==
editions 4 GQwNbBQAAgAAAAAAAAAAAAAAAAAAAAEAAAABAAAAAQ==
editions 5 OcK9vREAAgAAAAAAAAAFAAAAAAAAAAUAAAAAAAAAAQ==
editions 6 Ee89ULQABQAAAAAAAAA8ADwABAEAAAAAAAAAAGJlZSBiZWUgYmVlIGJlZSBiZWUgYmVlIGJlZSBiZWUgYmVlIGJlZSBiZWUgYmU8ADwABAEAAAAAAAAAAGUgYmVlIGJlZSBiZWUgYmVlIGJlZSBiZWUgYmVlIGJlZSBiZWUgYmVlIGJlZSA8ADwABAEAAAAAAAAAAGJlZSBiZWUgYmVlIGJlZSBiZWUgYmVlIGJlZSBiZWUgYmVlIGJlZSBiZWUgYmU=
editions 7 h8vL2moABQAAAAAAAAA8ADwABAEAAAAAAAAAAGUgYmVlIGJlZSBiZWUgYmVlIGJlZSBiZWUgYmVlIGJlZSBiZWUgYmVlIGJlZSAuAC4ABAEAAAAAAAAAAGJlZSBiZWUgYmVlIGJlZSBiZWUgYmVlIGJlZSBiZWUg
editions 8 fzPtcZAABQAAAAAAAAACAAAAAAAAAP7/////////AwAAAAAAAAADAAAAAAAAAP7/////////BAAAAAAAAAAJAAAAAAAAAP7/////////AgAAAAAAAAARAAAAAAAAAP7///////////////////8ZAAAAAAAAAP7/////////BgAAAAAAAAAhAAAAAAAAAP7/////////Bw==
editions 9 Tsl5sTAABQAAAAAAAAAAAAAAAAAAgAAAAAAAAACAAQAAAAAAAAACAAAAAAAAAP7/////////CA==
