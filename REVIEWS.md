# Reviews

## 2027-01-07, after ranges were added
I found one small bug, and no lost data, wrong charge or leak between projects.

### What I tried, on the built server
- 6,000 pipelined ranges that begin and end around the edges of parts and of 128 KiB chunks, odd numbers and names, and ranges of 10,000 parts and of one part of 2 GiB.
- Lines and bodies cut short, bodies that look like commands, repeats, strangers, slow senders and readers, and 10,000 uploads expiring.
- 40 kills and shutdowns while two projects raced their manager's SETLIMITS and CANCEL. After each restart, the charges, the confirmed objects and the files all agreed.
- Parts' files that were changed, cut, lengthened, removed or linked, a damaged store, a failed write, two servers on one folder, and bad limits and tokens.

I didn't try a disk that's really full.

### Bug: ranges can take more memory than README.md allows, and sound downloads are reset
**Input.** Two projects have the policy `max_connections` 110, `max_parts` 10,000 and `max_open_uploads` 10. `STET_MEMORY` is 174817280, which is what "Choosing its memory" gives for that. Each has an object `m` of 10,000 parts, the first 40 of 256 KiB and the rest of one byte. Each logs in 110 times, which is near the most that this memory holds. Every connection writes 40 copies of the two lines `GET m 0 60000` and `GET m 0 131072` at once, and starts reading 8 seconds later.

**Right answer.** Every range arrives. README.md says that 400 KB for a connection was measured at its largest, and resets a download only for a deleted object or a bad file.

**What happened.** In each of two runs, 12 of the 220 connections were reset, and the log had `task stopped: Memory (… this task is using 407 KB and asked for 128 KB more)`. With memory to spare, the peak was about 590 KiB for each connection. With a plain `GET m` it was about 290 KiB, and none was reset. Nor was any when the callers read at once.

### For the owner to decide
1. **Should a resumed download be able to end with wrong bytes and no error?** README.md warns of both ways, and I saw both.
   - I changed byte 5 of a 1 MiB part's file, and `GET x` was reset after 917,504 bytes. Once the file was put right, `GET x 917504` finished, and the joined bytes had the right size and the wrong byte. This is the open question in NOTES.md.
   - With `n` as `AAAAAAAA`, `GET n 0 4` gave `AAAA`. After `n` was deleted and stored again as `BBBBBBBB`, `GET n 4` gave `BBBB`. The ticket accepts this. But no reply gives an object's id or hash, so a caller can't tell when the warning applies.
2. **Should ranges of one large part take minutes?** Each reads the whole part, as README.md says. An object of one 2 GiB part took 3 s whole, and 74 s as 32 ranges of 64 MiB in parallel. One byte of it took 2.4 s. README.md's advice to "download in ranges" would be slowest on just these objects.
3. **Should a range go on being checked after its caller has hung up?** NOTES.md allows it. With one connection open, a project sent `GET one 0 1` for that object on 127 others, and closed each after `OK 1`. It couldn't log in again for 200 s. Meanwhile another project's download of 64 MiB took 12 s, and not 0.08 s. A client that times out and retries could do this by accident.
4. **Should the server start with a token that can never log in?** A token of 1,018 bytes works. With one of 1,019, the server starts, and its LOGIN gets `ERR bad_request`. README.md gives no limit.

You've already settled that projects get no share of memory. It works as README.md says: with 64 MiB, one project's 15,283 empty objects got another project's ANNOUNCE `server_full`.
