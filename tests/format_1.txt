log 0 7QTjQxIAAgAAAAAAAABzdGF0dXRlcywgZm9ybWF0IDE=
log 1 DGYi+hIAAQAAAAAAAABzdGF0dXRlcywgZm9ybWF0IDE=
log 2 ixbnVPIAAgAAAAAAAAACAAAAAAAAAAACAAAAuAEAAAAAAQAAAAEAAAAAAAAAAAAAAAAAAAAAAAAAAAAAAAAAAAAAAAAAAAAAAAAAAAAAAAAAAAAAAAAAAAAAAAAAAAAAAAAAAAAAAAAAAAAAAAAAAAAAAAAAAAAAAAAAAAAEAAAABAAAAAQAAAAEAAAABAAAAAQAAAAEAAAABAAAAAQAAAAEAAAABQAAAAUAAAAFAAAABQAAAAUAAAAFAAAABQAAAAUAAAAFAAAABQAAAAEAAAABAAAAAwAAABgAAAAAAAAAAAMAAAAAAAAAAQAAAAEAAAABAAAAEC4AAAAAAAAABg==
log 3 LISfUKwAAgAAAAAAAAACAAAAAAAAAAEAAAACAAAAAQQAAJYBDwAPAAEDGAAAAAAAAAAwDwAPAAEDGQAAAAAAAAAxDwAPAAEDGgAAAAAAAAAyDwAPAAEDGwAAAAAAAAAzDwAPAAEDHAAAAAAAAAA0DwAPAAEDHQAAAAAAAAA1DwAPAAEDHgAAAAAAAAA2DwAPAAEDHwAAAAAAAAA3DwAPAAEDIAAAAAAAAAA4DwAPAAEDIQAAAAAAAAA5
log 4 kjYtJ9MAAgAAAAAAAAAEAAAAAAAAAAEBAQAAuQG5AA4AAQABAAAAAAAAAIgADgACAywAAAAAAAAAegAOAAMDLQAAAAAAAAA8ADwABAMAAAAAAAAAAGJlZSBiZWUgYmVlIGJlZSBiZWUgYmVlIGJlZSBiZWUgYmVlIGJlZSBiZWUgYmUwADAABAMAAAAAAAAAAGUgYmVlIGJlZSBiZWUgYmVlIGJlZSBiZWUgYmVlIGJlZSAjABEAAQECAAAAAAAAAEFjdAkACQAABAAAAAkACQAABQAAAAIAuAEAAAMAGA==
log 5 lUIJHfIAAQAAAAAAAAACAAAAAAAAAAABAxsAAAAAAAAAMw8ADwABAxwAAAAAAAAANA8ADwABAx0AAAAAAAAANQ8ADwABAx4AAAAAAAAANg8ADwABAx8AAAAAAAAANw8ADwABAyAAAAAAAAAAOA8ADwABAyEAAAAAAAAAOQEFAACgARAAEAABAyIAAAAAAAAAMTAQABAAAQMjAAAAAAAAADExEAAQAAEDJAAAAAAAAAAxMhAAEAABAyUAAAAAAAAAMTMQABAAAQMmAAAAAAAAADE0EAAQAAEDJwAAAAAAAAAxNRAAEAABAygAAAAAAAAAMTYQABAAAQMp
log 6 Y2C3dSsAAQAAAAAAAAACAAAAAAAAAAExNxAAEAABAyoAAAAAAAAAMTgQABAAAQMrAAAAAAAAADE5
log 7 PyLp0dwAAQAAAAAAAAAHAAAAAAAAAAEBAAAPAS4CALABAAgBAAAAAQAAAAEBAAC5AbkADgABAAEAAAAAAAAAIwARAAEBAgAAAAAAAABBY3QJAAkAAAQAAAAJAAkAAAUAAACIAA4AAgMsAAAAAAAAAHoADgADAy0AAAAAAAAAPAA8AAQDAAAAAAAAAABiZWUgYmVlIGJlZSBiZWUgYmVlIGJlZSBiZWUgYmVlIGJlZSBiZWUgYmVlIGJlMAAwAAQDAAAAAAAAAABlIGJlZSBiZWUgYmVlIGJlZSBiZWUgYmVlIGJlZSBiZWUg
fragments 0 ZpqN/RAAAQAAAAAAAAAuAAAAAAAAAAY=
fragments 1 zCTNMbkAAQAAAAAAAAC5AA4AAQABAAAAAAAAACMAEQABAQIAAAAAAAAAQWN0CQAJAAAEAAAACQAJAAAFAAAAiAAOAAIDLAAAAAAAAAB6AA4AAwMtAAAAAAAAADwAPAAEAwAAAAAAAAAAYmVlIGJlZSBiZWUgYmVlIGJlZSBiZWUgYmVlIGJlZSBiZWUgYmVlIGJlZSBiZTAAMAAEAwAAAAAAAAAAZSBiZWUgYmVlIGJlZSBiZWUgYmVlIGJlZSBiZWUgYmVlIA==
fragments 2 aNihmbYAAQAAAAAAAAAPAA8AAQQEAAAAAAAAADAPAA8AAQQFAAAAAAAAADEPAA8AAQQGAAAAAAAAADIPAA8AAQQHAAAAAAAAADMPAA8AAQQIAAAAAAAAADQPAA8AAQQJAAAAAAAAADUPAA8AAQQKAAAAAAAAADYPAA8AAQQLAAAAAAAAADcPAA8AAQQMAAAAAAAAADgPAA8AAQQNAAAAAAAAADkQABAAAQQOAAAAAAAAADEwEAAQAAEEDwAAAAAAAAAxMQ==
fragments 3 ln1Vg4AAAQAAAAAAAAAQABAAAQQQAAAAAAAAADEyEAAQAAEEEQAAAAAAAAAxMxAAEAABBBIAAAAAAAAAMTQQABAAAQQTAAAAAAAAADE1EAAQAAEEFAAAAAAAAAAxNhAAEAABBBUAAAAAAAAAMTcQABAAAQQWAAAAAAAAADE4EAAQAAEEFwAAAAAAAAAxOQ==
fragments 4 Bfs0KLoAAQAAAAAAAAAkABIAAQIDAAAAAAAAAEdvbmUJAAkAAAIAAAAJAAkAAAMAAAAPAA8AAQMYAAAAAAAAADAPAA8AAQMZAAAAAAAAADEPAA8AAQMaAAAAAAAAADIPAA8AAQMbAAAAAAAAADMPAA8AAQMcAAAAAAAAADQPAA8AAQMdAAAAAAAAADUPAA8AAQMeAAAAAAAAADYPAA8AAQMfAAAAAAAAADcPAA8AAQMgAAAAAAAAADgPAA8AAQMhAAAAAAAAADk=
fragments 5 Dy3pRaAAAQAAAAAAAAAQABAAAQMiAAAAAAAAADEwEAAQAAEDIwAAAAAAAAAxMRAAEAABAyQAAAAAAAAAMTIQABAAAQMlAAAAAAAAADEzEAAQAAEDJgAAAAAAAAAxNBAAEAABAycAAAAAAAAAMTUQABAAAQMoAAAAAAAAADE2EAAQAAEDKQAAAAAAAAAxNxAAEAABAyoAAAAAAAAAMTgQABAAAQMrAAAAAAAAADE5
homes 0 ewv/o7gAAQAAAAAAAAAAAAAAAQAAAAEAAAAEAAAAAgAAAAIAAAACAAAAAgAAAAIAAAACAAAAAgAAAAIAAAACAAAAAgAAAAIAAAACAAAAAwAAAAMAAAADAAAAAwAAAAMAAAADAAAAAwAAAAMAAAAEAAAABAAAAAQAAAAEAAAABAAAAAQAAAAEAAAABAAAAAQAAAAEAAAABQAAAAUAAAAFAAAABQAAAAUAAAAFAAAABQAAAAUAAAAFAAAABQAAAAEAAAAB
parents 0 ovFG2BgAAQAAAAAAAAAAAAAAAAAAAAQAAAAEAAAAAQAAAAE=
