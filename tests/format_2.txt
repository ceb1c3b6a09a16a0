log 0 GfezUBIAAgAAAAAAAABzdGF0dXRlcywgZm9ybWF0IDI=
log 1 +JVy6RIAAQAAAAAAAABzdGF0dXRlcywgZm9ybWF0IDI=
log 2 ihMrlmoAAgAAAAAAAAACAAAAAAAAAAEBAAAAEAQAAAAAAAAAAgAAAAAAAAACAAAAEAAAAAABAAAAAQAAAAEAAAABAQAAMjIADgABAAEAAAAAAAAAJAARAAEBAgAAAAAAAABBY3QTABMAAQMDAAAAAAAAAEhpdmVz
fragments 0 PDrxUxAAAgAAAAAAAAAEAAAAAAAAAAI=
fragments 1 2+8q7w4AAAAAAAAAAAAOAA4AAQAB
homes 0 aGrGLQgAAAAAAAAAAAAAAAAAAQ==
parents 0 30Qt3Qg=
watermark 0 ljLUJwgAAgAAAAAAAAAD
