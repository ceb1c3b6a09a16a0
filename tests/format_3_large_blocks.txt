log 0 GnTYohIAAgAAAAAAAABzdGF0dXRlcywgZm9ybWF0IDM=
log 1 +xYZGxIAAQAAAAAAAABzdGF0dXRlcywgZm9ybWF0IDM=
log 2 DpEntaQAAgAAAAAAAAACAAAAAAAAAAEBAAAAEQMAAAAAAAAAAgAAAAAAAAABAgAAAAwAAAAAAQAAAAEAAAABAQAAHR0ADgABAAEAAAAAAAAADwAPAAEBAgAAAAAAAABBBQEAADAAAAAAAAAAgAAAAAAAAACAAAAAAAAAAAD//////////wEAAAAAAAAAAAAAAAAAAAAFAAAAGAIAAAAAAAAAAQ==
log 3 PLTp3uUAAgAAAAAAAAADAAAAAAAAAAEBAAAQAQQCAAwABAEAAAABAQAALCwADgABAAEAAAAAAAAADwAPAAEBAgAAAAAAAABBDwAPAAEBAwAAAAAAAABCBQIAABEDAAAAAAAAAAIAAAAAAAAAAQUAABcBBQUBMABIAQAAAAAAAAD+/////////wIAAAAAAAAAAgAAAAAAAAD+/////////wMAAAAAAAAACQAAAAAAAAD+/////////wQAAAAAAAAABQMAAAwAAAAAAQAAAAEAAAAFBAAAHR0ADgABAAEAAAAAAAAADwAPAAEBAgAAAAAAAABB
log 4 5RI13FgAAgAAAAAAAAAEAAAAAAAAAAEBAAAQAQUCABAABAEAAAABAQAAOzsADgABAAEAAAAAAAAADwAPAAEBAgAAAAAAAABBDwAPAAEBAwAAAAAAAABCDwAPAAEBBAAAAAAAAABD
fragments 0 NwhyBRAAAAAAAAAAAAACAAAAAAAAAAI=
fragments 1 2+8q7w4AAAAAAAAAAAAOAA4AAQAB
homes 0 aGrGLQgAAAAAAAAAAAAAAAAAAQ==
parents 0 30Qt3Qg=
