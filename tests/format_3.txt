log 0 GnTYohIAAgAAAAAAAABzdGF0dXRlcywgZm9ybWF0IDM=
log 1 5R5EQBIAAwAAAAAAAABzdGF0dXRlcywgZm9ybWF0IDM=
log 2 XRufgVoAAwAAAAAAAAACAAAAAAAAAAEBAQAATEwADgABAAEAAAAAAAAAPgARAAEBAgAAAAAAAABMYXctABYAAgMDAAAAAAAAAAYAAAAAAAAAFwAOAAMDBgAAAAAAAAAJAAkAAAY=
log 3 1Y49ofIAAgAAAAAAAAACAAAAAAAAAABlIGJlZSBiZWUgYmVlIGJlZSBiZWUgYmVlIGJlZSBiZTwAPAAEAwAAAAAAAAAAZSBiZWUgYmVlIGJlZSBiZWUgYmVlIGJlZSBiZWUgYmVlIGJlZSBiZWUgYmVlIDwAPAAEAwAAAAAAAAAAYmVlIGJlZSBiZWUgYmVlIGJlZSBiZWUgYmVlIGJlZSBiZWUgYmVlIGJlZSBiZTwAPAAEAwAAAAAAAAAAZSBiZWUgYmVlIGJlZSBiZWUgYmVlIGJlZSBiZWUgYmVlIGJlZSBiZWUgYmVlIAEDAADwATwAPAAEAwAAAAAAAAAAYg==
fragments 0 a5olOREAAgAAAAAAAAAHAAAAAAAAAAcAAAACAAAAAQ==
fragments 1 s297XEwAAgAAAAAAAABMAA4AAQABAAAAAAAAAD4AEQABAQIAAAAAAAAAQWN0LQAWAAIDAwAAAAAAAAAGAAAAAAAAABcADgADAwYAAAAAAAAACQAJAAAG
fragments 2 ye9pU/AAAgAAAAAAAAA8ADwABAMAAAAAAAAAAGJlZSBiZWUgYmVlIGJlZSBiZWUgYmVlIGJlZSBiZWUgYmVlIGJlZSBiZWUgYmU8ADwABAMAAAAAAAAAAGUgYmVlIGJlZSBiZWUgYmVlIGJlZSBiZWUgYmVlIGJlZSBiZWUgYmVlIGJlZSA8ADwABAMAAAAAAAAAAGJlZSBiZWUgYmVlIGJlZSBiZWUgYmVlIGJlZSBiZWUgYmVlIGJlZSBiZWUgYmU8ADwABAMAAAAAAAAAAGUgYmVlIGJlZSBiZWUgYmVlIGJlZSBiZWUgYmVlIGJlZSBiZWUgYmVlIGJlZSA=
fragments 3 Vha+H/AAAgAAAAAAAAA8ADwABAMAAAAAAAAAAGJlZSBiZWUgYmVlIGJlZSBiZWUgYmVlIGJlZSBiZWUgYmVlIGJlZSBiZWUgYmU8ADwABAMAAAAAAAAAAGUgYmVlIGJlZSBiZWUgYmVlIGJlZSBiZWUgYmVlIGJlZSBiZWUgYmVlIGJlZSA8ADwABAMAAAAAAAAAAGJlZSBiZWUgYmVlIGJlZSBiZWUgYmVlIGJlZSBiZWUgYmVlIGJlZSBiZWUgYmU8ADwABAMAAAAAAAAAAGUgYmVlIGJlZSBiZWUgYmVlIGJlZSBiZWUgYmVlIGJlZSBiZWUgYmVlIGJlZSA=
fragments 4 eox1/PAAAgAAAAAAAAA8ADwABAMAAAAAAAAAAGJlZSBiZWUgYmVlIGJlZSBiZWUgYmVlIGJlZSBiZWUgYmVlIGJlZSBiZWUgYmU8ADwABAMAAAAAAAAAAGUgYmVlIGJlZSBiZWUgYmVlIGJlZSBiZWUgYmVlIGJlZSBiZWUgYmVlIGJlZSA8ADwABAMAAAAAAAAAAGJlZSBiZWUgYmVlIGJlZSBiZWUgYmVlIGJlZSBiZWUgYmVlIGJlZSBiZWUgYmU8ADwABAMAAAAAAAAAAGUgYmVlIGJlZSBiZWUgYmVlIGJlZSBiZWUgYmVlIGJlZSBiZWUgYmVlIGJlZSA=
fragments 5 om9mJ0wAAgAAAAAAAAA8ADwABAMAAAAAAAAAAGJlZSBiZWUgYmVlIGJlZSBiZWUgYmVlIGJlZSBiZWUgYmVlIGJlZSBiZWUgYmUQABAABAMAAAAAAAAAAGUg
fragments 6 bQITLo4AAgAAAAAAAAA8ADwABAMAAAAAAAAAAGhpdmUgaGl2ZSBoaXZlIGhpdmUgaGl2ZSBoaXZlIGhpdmUgaGl2ZSBoaXZlIGg8ADwABAMAAAAAAAAAAGl2ZSBoaXZlIGhpdmUgaGl2ZSBoaXZlIGhpdmUgaGl2ZSBoaXZlIGhpdmUgaGkWABYABAMAAAAAAAAAAHZlIGhpdmUg
homes 0 /GomGxwAAgAAAAAAAAAAAAAAAQAAAAEAAAABAAAAAAAAAAAAAAAB
parents 0 AwNATxwAAgAAAAAAAAAAAAAAAAAAAAMAAAAEAAAABQAAAAAAAAAB
watermark 0 S7zmeAgAAgAAAAAAAAAQ
editions 0 4oZB+BgAAgAAAAAAAAAMAAAAAAAAAAcAAAAAAAAAAQ==
editions 1 jIJLnZAAAgAAAAAAAAAAAAAAAAAAgAAAAAAAAACAAAAAAAAAAAD9/////////wAAAAAAAAAAPAAAAAAAAAD/////////////////////AAAAAAAAAAD//////////wIAAAAAAAAAAAAAAAAAAAD//////////wMAAAAAAAAAAAAAAAAAAAD//////////wQ=
editions 2 ++8P7HIAAgAAAAAAAAByAA4AAQABAAAAAAAAAGQAEQABAQIAAAAAAAAAQWN0EwATAAEDAwAAAAAAAABIaXZlc0AADgACAwQAAAAAAAAAMgAOAAMDBQAAAAAAAAAJAAkAAAIAAAAJAAkAAAMAAAAJAAkAAAQAAAAJAAkAAAU=
editions 3 yuJWWBEAAgAAAAAAAAAGAAAAAAAAAAYAAAAAAAAAAQ==
editions 4 8Q6cLRgAAgAAAAAAAAAAAAAAAQAAAAEAAAABAAAAAQAAAAE=
editions 5 H3i12xgAAgAAAAAAAAAAAAAAAAAAAAEAAAABAAAAAQAAAAE=
editions 6 Uw9wMPAAAgAAAAAAAAD//////////wUAAAAAAAAAAAAAAAAAAAABAAAAAAAAAPr/////////CwAAAAAAAAABAAAAAAAAAAAAAAAAAAAAAwAAAAAAAAACAAAAAAAAAPr/////////CQAAAAAAAAACAAAAAAAAAAAAAAAAAAAABAAAAAAAAAADAAAAAAAAAPr/////////CgAAAAAAAAADAAAAAAAAAAAAAAAAAAAABQAAAAAAAAAJAAAAAAAAAPr/////////CAAAAAAAAAAJAAAAAAAAAAAAAAAAAAAAAgAAAAAAAAAx
editions 7 Q4vyJzAAAgAAAAAAAAAAAAAAAAAAgAAAAAAAAACAAQAAAAAAAAD//////////wUAAAAAAAAABg==
editions 8 p7DWf4wAAgAAAAAAAACMAA4AAQABAAAAAAAAAH4AEQABAQIAAAAAAAAAQWN0LQAWAAIDAwAAAAAAAAAGAAAAAAAAABcADgADAwYAAAAAAAAACQAJAAAGAAAAQAAOAAIDBAAAAAAAAAAyAA4AAwMFAAAAAAAAAAkACQAAAgAAAAkACQAAAwAAAAkACQAABAAAAAkACQAABQ==
editions 9 PpNq2xwAAgAAAAAAAAAAAAAAAQAAAAEAAAABAAAAAQAAAAEAAAAB
editions 10 a0LTbxwAAgAAAAAAAAAAAAAAAAAAAAEAAAABAAAAAQAAAAEAAAAB
editions 11 effv3BEAAgAAAAAAAAAHAAAAAAAAAAcAAAAAAAAAAQ==
