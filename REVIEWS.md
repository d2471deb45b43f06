# Reviews

## 2027-01-07, a second look
I looked where the review below didn't, and found three bugs. The first two are in freeing space while memory is full. I saw no lost data, wrong charge or leak between projects. The code hasn't changed since that review, so its bug and its questions still stand.

### What I tried, on the built server
- Freeing, completing, listing, expiring and restarting with memory full, and 210 of the largest COMPLETEs, the longest bad lines or SENDs at once.
- 22,000 SENDs raced against ABORT, DROP, ANNOUNCE, CANCEL or a second SEND. Each had a body of commands and a request after it, and no connection got out of step.
- 80 runs in which syncs, writes or removals were made to fail with EIO or ENOSPC. After each restart, the confirmed objects, the charges and the files agreed.
- Data from the first version that recorded its saved types, a restored backup, linked folders, and a missing parts/ or store.
- Pages of 1,899 odd names, projects whose names begin alike, bodies that look like HTTP or TLS, odd tokens and numbers, and 60,000 projects.
- A part of 5 GiB, 40,000 DELETEs from 100 connections, and slow SENDs across an expiry or a shutdown.

I didn't try a disk that's really full, or a clock that jumps.

### Bug 1: while memory is full, a large upload or object can't be freed, and doesn't expire
**Input.** `STET_MEMORY` is 268435456, which is less than README.md advises, and the policy is the default. d/b has an object `obj` and an open upload U, each of 10,000 stored parts of one byte. Twenty other projects send OPEN with names of 1,024 bytes until they get `ERR server_full`. Then d/b sends `DELETE obj` and `ABORT U`, and its manager sends `CANCEL b U`.

**Right answer.** DELETE and either of the others give `OK`, and an upload that's left alone expires on time. README.md says that full memory refuses "requests that add data", with `server_full`. These add none, and they're how to get memory back. Its one exception is an upload of 20,000 versions on a full disk.

**What happened.** Each connection was reset with no reply, on all three tries, and the log had `task stopped: Memory (… this task is using 3500 KB and asked for 65 KB more)`.
- In another run, U's time ran out while memory was full. 130 s later it was still listed and charged, and the log had `jobs: expires is stuck at row …: it ran out of memory`. A restart discarded it.
- ABORT worked for 2,000 parts, and was reset for 5,000. With 64 MiB it was reset for 2,000, and with 512 MiB for 10,000.

### Bug 2: while memory is full, small DELETEs that come together get `failed`
**Input.** The server is filled as in bug 1, and d/b has 1,000 objects of one byte. 100 callers each delete ten of them, one after another, with a new connection for each DELETE.

**Right answer.** Each gives `OK`, for the same reason. NOTES.md has only SENDs held up by files that are waiting to be removed.

**What happened.** In three runs, 610 to 614 of them got `ERR failed`, and the log had `too many jobs are waiting in removals`. Those objects stayed, and could be deleted one at a time. With 1 GiB full, ABORT of 10,000 parts failed in the same way, just after a DELETE of as many. With memory to spare, no DELETE failed.

### Bug 3: the memory that README.md advises can hold too few connections
**Input.** There's one project and no manager, with `max_open_uploads` 100, `max_parts` 1,000 and the default of 128 connections. `STET_MEMORY` is 71200000, which is what "Choosing its memory" gives. The project logs in 128 times.

**Right answer.** All get `OK d/a`, since that section's sum is meant to be "enough for every project to reach the policy's counts".

**What happened.** 90 logged in, and 38 got `ERR busy`. That agrees with the section before it, which says 768 KiB for each connection, so the two sections disagree.

### For the owner to decide
1. **Should the server start, and confirm a completion, when its parts' files are missing?** I stored a part, stopped the server and moved parts/ away, as a partial restore or an unmounted disk would. It started, and logged nothing about that. PARTS said `stored`, sending the part again got `ERR already_stored`, and COMPLETE gave `OK 8`, so a caller might now delete its own copy. An object that I deleted meanwhile left its file for good once the files were back. NOTES.md allows this: "Only a download looks for damage."
2. **Should one file that can't be removed keep others on the disk?** I put a folder in place of one of an upload's 200 files, and aborted it. The other 99 of its batch stayed, charged to nobody, until I removed the folder. The log gave the reason, but not the file.

## 2027-01-07, after ranges were added
I found one small bug, and no lost data, wrong charge or leak between projects.

### What I tried, on the built server
- 6,000 pipelined ranges that begin and end around the edges of parts and of 128 KiB chunks, odd numbers and names, and ranges of 10,000 parts and of one part of 2 GiB.
- Lines and bodies cut short, bodies that look like commands, repeats, strangers, slow senders and readers, and 10,000 uploads expiring.
- 40 kills and shutdowns while two projects raced their manager's SETLIMITS and CANCEL. After each restart, the charges, the confirmed objects and the files all agreed.
- Parts' files that were changed, cut, lengthened, removed or linked, a damaged store, a failed write, two servers on one folder, and bad limits and tokens.

I didn't try a disk that's really full.

### Bug: ranges can take more memory than README.md allows, and sound downloads are reset
**Input.** Two projects have the policy `max_connections` 110, `max_parts` 10,000 and `max_open_uploads` 10. `STET_MEMORY` is 174817280, which is what "Choosing its memory" gives for that. Each has an object `m` of 10,000 parts, the first 40 of 256 KiB and the rest of one byte. Each logs in 110 times, which is near the most that this memory holds. Every connection writes 40 copies of the two lines `GET m 0 60000` and `GET m 0 131072` at once, and starts reading 8 seconds later.

**Right answer.** Every range arrives. README.md says that 400 KB for a connection was measured at its largest, and resets a download only for a deleted object or a bad file.

**What happened.** In each of two runs, 12 of the 220 connections were reset, and the log had `task stopped: Memory (… this task is using 407 KB and asked for 128 KB more)`. With memory to spare, the peak was about 590 KiB for each connection. With a plain `GET m` it was about 290 KiB, and none was reset. Nor was any when the callers read at once.

### For the owner to decide
1. **Should a resumed download be able to end with wrong bytes and no error?** README.md warns of both ways, and I saw both.
   - I changed byte 5 of a 1 MiB part's file, and `GET x` was reset after 917,504 bytes. Once the file was put right, `GET x 917504` finished, and the joined bytes had the right size and the wrong byte. This is the open question in NOTES.md.
   - With `n` as `AAAAAAAA`, `GET n 0 4` gave `AAAA`. After `n` was deleted and stored again as `BBBBBBBB`, `GET n 4` gave `BBBB`. The ticket accepts this. But no reply gives an object's id or hash, so a caller can't tell when the warning applies.
2. **Should ranges of one large part take minutes?** Each reads the whole part, as README.md says. An object of one 2 GiB part took 3 s whole, and 74 s as 32 ranges of 64 MiB in parallel. One byte of it took 2.4 s. README.md's advice to "download in ranges" would be slowest on just these objects.
3. **Should a range go on being checked after its caller has hung up?** NOTES.md allows it. With one connection open, a project sent `GET one 0 1` for that object on 127 others, and closed each after `OK 1`. It couldn't log in again for 200 s. Meanwhile another project's download of 64 MiB took 12 s, and not 0.08 s. A client that times out and retries could do this by accident.
4. **Should the server start with a token that can never log in?** A token of 1,018 bytes works. With one of 1,019, the server starts, and its LOGIN gets `ERR bad_request`. README.md gives no limit.

You've already settled that projects get no share of memory. It works as README.md says: with 64 MiB, one project's 15,283 empty objects got another project's ANNOUNCE `server_full`.
