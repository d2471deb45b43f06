# Multipart uploads with quotas

A TCP server that takes an upload's numbered parts in parallel, reserves space for them under a project's limit and its department's, and makes an object of the versions that the caller finally names.

## Running it
`stet build` writes the program to tmp/main. Give it limits in bytes, and a token for each project and each department's manager:

```bash
cat > limits.json <<'END'
{"departments": {"science": {"limit": 1000, "projects": {"genomes": 600, "climate": 600}}}}
END
token=$(od -An -N16 -tx1 /dev/urandom | tr -d ' ')
manager=$(od -An -N16 -tx1 /dev/urandom | tr -d ' ')
TOKENS="science/genomes:$token,science:$manager" tmp/main --listen 127.0.0.1:9000 --limits limits.json &
```

Once it's listening, upload something from the same shell:

```bash
exec 3<> /dev/tcp/127.0.0.1/9000
ask() { printf '%s\n%s' "$1" "$2" >&3; read -r reply <&3; echo "$reply"; }

ask "LOGIN $token"            # OK science/genomes
ask "OPEN greeting"; id=${reply#OK }
ask "ANNOUNCE $id 1 6"        # OK 1:1
ask "ANNOUNCE $id 2 5"        # OK 2:2
ask "ANNOUNCE $id 3 590"      # ERR over_limit project science/genomes limit=600 stored=0 reserved=11 requested=590
ask "SEND $id 2:2 5" "world"
ask "SEND $id 1:1 6" "hello "
ask "COMPLETE $id 1:1 2:2"    # OK 11
ask "GET greeting"            # OK 11
head -c 11 <&3                # hello world
```

- `TOKENS` is a list of `department/project:token` for projects and `department:token` for managers, with commas between them. The server exits with code 2 if the limits file doesn't list one of them. Nothing is encrypted, so use a trusted network or a TLS tunnel.
- `DATA` names the folder for its data, which is ./data by default. To back it up, stop the server and copy all of it, including parts/.
- The limits file is read at startup. It may also have `"policy": {"expire_after_seconds": 86400, "max_open_uploads": 10000, "max_parts": 100000, "max_connections": 128}`, which are the defaults. The three counts are for each project, and `max_parts` includes the parts of its objects. Each manager has `max_connections` of its own.
- To remove a project, empty it first. The server exits with code 2, and names the project, if the limits file leaves out one that still has any object or unexpired upload. List it again, and have it delete and abort those.

### Resuming a download
GET can take an offset, so a download that breaks off can go on from the bytes that have arrived:

```bash
ask "GET greeting"            # OK 11
head -c 4 <&3 > greeting.txt  # Only "hell" arrives, and the connection is lost.

exec 3<> /dev/tcp/127.0.0.1/9000
ask "LOGIN $token"            # OK science/genomes
ask "GET greeting $(( $(wc -c < greeting.txt) ))"
                              # OK 7
head -c "${reply#OK }" <&3 >> greeting.txt
cat greeting.txt              # hello world
```

- **Don't resume if the name may have been deleted and used again.** Each GET reads whichever object has the name at that moment, so you'd join the start of one object to the end of another, with no error. Start again from the first byte.
- **Don't resume after a damaged file has been put right.** The bytes from a download that ends short haven't all been checked. Resuming is cut short too while the damage is there, but once it's mended, you'd keep any wrong bytes that you already had. If you can't rule that out, download in ranges, and keep only those that arrive whole.

A range reads the whole of each part that it takes a byte from, to check its hash, and no other part. So it takes as long as reading those parts does, and may be silent meanwhile. If you'll want small ranges of an object, upload it in small parts. With parts of 16 MiB, the last mebibyte of 2 GiB took 0.02 s, and all of it 4 s.

Once a download has had nothing to send for five seconds, and its caller has hung up, the server stops reading for it, resets the connection and gives its place back. **Closing only the sending side counts as hanging up here,** so keep it open until a range of a large part has arrived. If the caller has sent over 64 KiB of further requests, its hang-up may be stuck behind them, and then isn't noticed until the part has been read.

### Managing a department
A manager can see where its department's space is, free what's abandoned, and divide it anew, all while the server runs. Here a job reserves most of its project's space and dies, and the manager gives that space to climate:

```bash
ask "OPEN job"; id=${reply#OK }
ask "ANNOUNCE $id 1 500"      # OK 1:1

exec 3<> /dev/tcp/127.0.0.1/9000
list() { ask "$1"; for _ in $(seq "${reply#OK }"); do read -r line <&3; echo "$line"; done; }

ask "LOGIN $manager"          # OK science
list "PROJECTS"               # OK 2
                              # project science/climate limit=600 stored=0 reserved=0
                              # project science/genomes limit=600 stored=11 reserved=500
list "HELD genomes"           # OK 1
                              # <id> stored=0 reserved=500 <expiry>
ask "SETLIMITS genomes 100 climate 900"
                              # ERR below_use project science/genomes limit=600 stored=11 reserved=500 requested=100
ask "CANCEL genomes $id"      # OK
ask "SETLIMITS genomes 100 climate 900"
                              # OK
```

### How the file and a manager's limits meet
A limit that a manager sets survives crashes and restarts, until the operator changes that project's number in the file. Each start compares the number with the one at the last successful start:

| The project's number in the file | Its limit |
|-|-|
| is the same | stays as it is, whether the file or its manager set it |
| is different | is the file's, until its manager sets another |
| is new, or is back after a start without it | is the file's |

So after the example, changing climate's 600 to 700 and restarting gives it 700, while genomes keeps its 100. The server never writes to the file, so ask PROJECTS or USAGE for the limits that apply. Only the file sets a department's limit, or adds or removes a project.

The server exits with code 2 if a project or a department uses more than the limit that would apply. A start that's refused, or that can't have its port, forgets no manager's limit.

### Choosing `max_connections`
It's how many logged-in connections each project or manager may have at once, and is at least 1. Make it as many as a project needs for its parallel parts, but keep `(projects + managers) × max_connections` well below what the whole server can hold, or some of them together can still make the others get `busy`.

The server holds a little under half as many connections as its limit on open files (`ulimit -n`). So 1,024 files give 448 connections, which suits three projects or managers at the default. Each connection needs memory too, and what the next section advises is enough for all that the policy allows.

Connections that haven't logged in aren't counted against any project, but they do take the server's, so leave room for them.

### Choosing its memory
The server uses the machine's memory, or as many bytes as `STET_MEMORY` says. Projects get no share of it: once three quarters is in use, everyone's requests that add data get `server_full`. So give it enough for every project to reach the policy's counts, which takes no space if the parts are empty.

| For each of a project's | Allow | At the default |
|-|-|-|
| `max_open_uploads` | 2 KB | 20 MB |
| `max_parts` | 4 KB | 400 MB |
| `max_connections` | 2 MB | 256 MB |

Add those up for all of the projects, with the last row for each manager too. Add a third more, and then add 256 MiB for the server itself. Under the default policy, that's 902 MB for each project and 342 MB for each manager, on top of the 256 MiB. With that much, no login within the policy and no sound download fails for lack of memory.

The rows allow for the worst case, in which each part is an object of its own, each name has 1,024 bytes, and each connection leaves the longest listing unread. With names of 32 bytes, an upload took 0.8 KB and such an object 0.5 KB. A range that's waiting to be read took 0.6 MB.

With less than that, logins may get `busy`, since the server lets in at most one connection for each 768 KiB, and downloads may be reset. **Never give it less than 256 MiB.** With that much, DROP, ABORT, CANCEL, DELETE and expiry work while memory is full, at every size, so that's how to get some back.

### If the disk fills
SETLIMITS and requests that add data get `server_full`. DROP, ABORT, CANCEL, DELETE and expiry still work, by using the store's reserve of about 1.3 MB. Each is one change, which has to fit in what's left of that. Deleting an object of 10,000 parts fits, and so does freeing an upload of 12,000 versions. The largest upload, of 20,000 versions, can't be aborted or cancelled, and doesn't expire on a completely full disk. DROP its versions one at a time, until ABORT works.

## The protocol
A request is one line of words with single spaces between them. The reply is `OK …` or `ERR reason …`, and a listing is `OK n` followed by n lines. Any of a project's connections can work on any of its uploads.

| A project's request | Reply | |
|-|-|-|
| `LOGIN token` | `OK department/project` | This has to come first. |
| `OPEN name` | `OK id` | Opens an upload. A name is up to 1,024 bytes of UTF-8, with no ASCII spaces or control characters. |
| `ANNOUNCE id number size` | `OK number:version` | Reserves space for a new version of a part, numbered 1 to 10,000. |
| `SEND id number:version size`, then the bytes | `OK sha256` | Stores that version, which replaces the part's earlier one. |
| `DROP id number:version` | `OK` | Frees one version, stored or reserved. |
| `COMPLETE id number:version …` | `OK size` | Makes an object of these versions, in this order, and frees the others. |
| `ABORT id` | `OK` | Frees the whole upload. |
| `GET name [offset [length]]` | `OK n`, then n bytes | Downloads an object, or its bytes from `offset`, where the first is 0. It stops after `length` bytes or at the object's end. Both numbers are 0 to 2^60. |
| `DELETE name` | `OK` | Frees an object. |
| `PARTS id` | lines of `number:version size reserved` or `… stored sha256` | Lists an open upload's versions. |
| `UPLOADS [after-id]` | lines of `id name expiry` | Lists up to 1,000 open uploads. |
| `LIST [after-name]` | lines of `name size` | Lists up to 1,000 objects. |
| `USAGE` | lines of `project\|department name limit=… stored=… reserved=…` | Shows both quotas. |

A manager names a project without its department, and may send only these:

| A manager's request | Reply | |
|-|-|-|
| `LOGIN token` | `OK department` | This has to come first. |
| `USAGE` | a line of `department name limit=… stored=… reserved=…` | Shows the department's quota. |
| `PROJECTS [after-name]` | lines of `project department/project limit=… stored=… reserved=…` | Lists up to 1,000 of its projects, in byte order of name. |
| `HELD project [after-id]` | lines of `id stored=… reserved=… expiry` | Lists up to 1,000 of a project's open uploads, in the order of UPLOADS. |
| `CANCEL project id` | `OK` | Does what that project's ABORT would, and logs the project and the id. |
| `SETLIMITS project bytes …` | `OK` | Sets the limits of 1 to 1,000 different projects, all at once or not at all. It disturbs no transfer. The first pair that's refused decides the reply. |

| `ERR` | Why |
|-|-|
| `over_limit project\|department name limit=… stored=… reserved=… requested=…` | The part doesn't fit under that limit. |
| `below_use project name limit=… stored=… reserved=… requested=…` | The project has more stored and reserved than the limit that SETLIMITS asked for. |
| `no_project name` | The limits file doesn't list that project under the manager's department. |
| `too_many_uploads limit=…`, `too_many_parts limit=…` | The project has as many as the policy allows. |
| `too_many_connections limit=…` | The token is good, but its project or manager has as many connections as the policy allows. The connection is then closed. |
| `no_upload`, `no_object` | The project has no such open upload, or no such object. |
| `bad_range size=…` | A GET's offset is beyond the object's size. One that equals it gets `OK 0`. |
| `missing_part n:v` | That version isn't held, or for COMPLETE, hasn't arrived. |
| `replaced_part n:v by n:w` | That version isn't held, and a later one is. |
| `repeated_part n:v`, `name_taken` | A COMPLETE names a version twice, or an object already has its name. |
| `damaged_part n:v` | A COMPLETE that's otherwise good names a version whose file is missing or isn't of its stored size, and this is the first such. Announce and send that part again. |
| `already_stored n:v`, `wrong_size announced=…`, `taken_over n:v` | A SEND isn't needed, doesn't match its announcement, or was followed by another of the same version. |
| `login_first`, `bad_token`, `bad_request` | The line isn't acceptable. The connection is then closed. |
| `forbidden` | A project sent a manager's request, or a manager sent a project's. The connection is then closed. |
| `busy`, `server_full`, `failed` | The server is overloaded, is out of disk or memory, or couldn't save. The connection is then closed. |

After `failed` or no reply, a request may or may not have taken effect. ANNOUNCE, SEND and COMPLETE are safe to repeat.

COMPLETE looks for each named version's file, and logs the project and the file if it gives `damaged_part`. It reads none of their bytes, so only a download finds bytes that have changed. Repeating a completion that succeeded looks at no file.

A download, whole or of a range, is known to be good only if it reaches its promised size, so discard one that ends short, or [resume it](#resuming-a-download) with care. The server checks each part against its SHA-256 hash as it sends from it. If the object is deleted meanwhile, or a file is damaged or can't be read, it resets the connection before that size, and logs the project, the reason and any file that's to blame.

## What's proved
These limits apply to every rule below:
- Space, ownership and what's stored are proved of the server's records, and not of the disk. That a part's file holds the bytes that were sent, and stays on the disk until that part is freed, is only tested.
- "Accepted" and "refused" are about a well-formed request that the server manages to carry out. It can still get `busy`, `server_full` or `failed`. Parsing a request and wording its reply are only tested.
- The proofs trust the store library to keep its tables and to make one change at a time, and the mailbox library to pass on a request and its reply unchanged. They cover requests that don't panic, on data that began empty and was saved by code that keeps these rules. Nothing checks older data when it's loaded.

**Space**
- Each project and department is charged exactly the sizes of its stored parts plus its open reservations, after every change. Those never add up to more than its saved limit, in whatever order the changes come.
- Applying the limits file saves its policy and its departments' limits, and no request changes those. A project's limit becomes its number in the file if that number has changed since the last successful start, and otherwise stays as it is. A project that's left out of the file loses any limit that its manager set.
- Neither a project's request nor expiry changes any limit.
- The file is applied only after the checks that can refuse it have passed. Reading it, which limits are refused, and that it's applied after the port is opened and before any request, are only tested.
- ANNOUNCE is refused only if the project has no such open upload, has as many parts as the policy allows, or the part doesn't fit. A refusal for space names a limit that the part doesn't fit, with that limit's owner and figures, less the reservation that it would have replaced. Which of two such limits it names is only tested.
- An accepted announcement fitted both limits and holds the size that was asked for. It never removes a stored version.

**Completing and freeing**
- The records accept a COMPLETE when the upload is the project's and open, each version is stored and named once, and the project has no object of that name. Repeating the completion that made one of the project's objects is accepted too. Any other is refused, and a refusal or a repeat changes nothing.
- Before a COMPLETE is passed to the records, each named version's file has been looked for and found, unless it was seen to be a repeat or to name a version that's gone. It's only tested that those two can't then make a new object, that looking compares the file's size, and that `damaged_part` is given only for a bad file and after any other refusal.
- The new object is just the named versions, untouched and in order, and the reply is the sum of their sizes. All of the upload's other versions are freed.
- Storing a version leaves it as its part's only stored one, so a replaced one can't be named. It touches no other part.
- DROP, ABORT and DELETE free no stored version beyond what they name, and OPEN frees none. Of these and COMPLETE, only DELETE removes an object, and only the one that it names. Expiry takes only an upload whose time has run out, and its parts. That it comes on time is only tested.
- DROP, ABORT, CANCEL, DELETE and expiry each ask the store to save them even on a full disk. That it then does is only tested, for small uploads. So is that they work while memory is full, for the largest.

**Downloading**
- An object's record and its parts don't change until it's deleted, and a stored version doesn't change until it's freed.
- A version counts as stored only once its own file has been written and then synced to the disk.
- A range is just the object's bytes from its offset, up to its length if it has one. It's refused exactly when the offset is beyond the object's size. A range and the one that follows it are the same bytes as one range that covers both.
- A GET that finishes has sent the range's bytes from each of the object's parts, once and in the order that COMPLETE named them. It reads no part that has no byte in the range.
- A download's last bytes from a part are sent only after the whole part has been read and has matched its recorded SHA-256 hash. Its earlier bytes are sent before that check. This is proved for parts under 2^60 bytes.
- So "a download that reaches its promised size is what I stored" is only partly proved. It's only tested that the n in `OK n` is right, that nothing else is sent among the bytes or after a failure, and that the recorded hash is of the bytes that SEND was given.
- It's also only tested that a GET with no range asks for the whole object, and that a sound object isn't taken for a damaged one.

**Keeping projects apart**
- A connection's changes, listings and downloads are made as the project whose token it gave. Checking the token is left to the server library, and is tested.
- No project's request, including one that's added later, adds, edits or removes another project's upload, part or object. That rule doesn't cover the server's own work: expiry, applying the limits file and removing freed files.
- Before it serves anyone, the server passes a check that every upload and object belongs to a listed project. It's only tested that this check is given the saved data and the limits file, that it refuses no good start, and that each token's project or department is listed.
- A request to list, send to, change or complete another project's upload gets `no_upload`, just as for one that doesn't exist. GET or DELETE of a name that only another project has gets `no_object`.
- USAGE, and the object and files that GET looks up, depend on other projects only through the department's totals. UPLOADS, PARTS and LIST list only what's the project's own, and only its own uploads count toward `too_many_uploads`.
- That no reply's text depends on other projects in any further way is only tested. Nothing is proved about timing, `busy` or `server_full`, which do depend on what others are doing.

**Managers**
- A manager's changes and listings are made as the department whose token it gave.
- No manager's request, including one that's added later, changes an object or its parts, another department's uploads or limits, or its own department's limit. Nor does it add or remove a project, or affect whether the next start sees a number in the limits file as changed.
- CANCEL is accepted exactly when the project is listed under the manager's department and the id is one of its open uploads. It frees that upload and all of its parts, and no others, and changes no limit. What it logs, and how a SEND then ends, are only tested.
- SETLIMITS is accepted exactly when each project is listed under the manager's department and fits its new limit. It sets just those limits, and touches no upload or part. That a refused one changes nothing rests on the store's discarding it, and is tested, as is which refusal is given.
- PROJECTS finds only the department's listed projects, and HELD only open uploads of one of its projects. The listings' order, pages and figures are only tested.
- A manager's request never uses the lookups behind UPLOADS, PARTS, LIST or GET. That it learns no upload's or object's name or contents in another way is only tested, as is which requests are `forbidden`.

**Connections**
- A connection is counted against its project or manager before any of its requests is carried out. That count never goes over the limit, and a connection is refused for it only when it's at the limit. It's only tested that the limit is the policy's `max_connections`, and that a connection stops being counted just when it ends.

## What's checked as it runs
A change that breaks one of these isn't saved.
- No two versions share a file, and a new upload's id isn't in use. These ids are partly random, so each is checked when it's first used. It's proved that no later change makes two versions share a file.
- The charges match the parts, and objects and stored versions don't change. These are proved too.

## What's only tested
Everything else, including that freed files are removed, that other valid requests are accepted and none panics, when uploads expire, how much memory is enough, when a hang-up is noticed, what's logged, and that confirmed writes survive crashes and power failures.

src/whole_server.tests compares every reply of the real server with a plain model, in which a project knows only its own data and its department's totals. Three projects and their two managers send requests about their own and each other's uploads and limits, mixed with unfinished SENDs, damaged files, expiry, and restarts with other limits and policies. src/ranges.tests cuts drawn objects into ranges, src/damage.tests damages their files, src/lost_files.tests damages an upload's before it's completed, src/full_memory.tests frees parts whose files can't be removed, src/connecting.tests ends connections in each way, src/restarting.tests starts on drawn data with tight limits or with projects left out, and src/overruling.tests follows a manager's limits through crashes and failed starts.

The scripts in test/ need Python 3, and run the built server:
- load.py sends a part twice the size of its memory, and 10,000 parts over 100 connections, and has one project try to take every connection.
- ranges.py times the last mebibyte of 2 GiB, and takes ranges of a part twice the size of its memory and of 10,000 parts.
- disk.py frees files as fast as it can, and finishes parts together at the limit of connections.
- managers.py lists and sets over 1,000 projects, lists and cancels uploads with 100,000 parts, and races parts against changes of limits.
- memory.py has one project leave large replies unread, or fill memory with rows, while another works.
- freeing.py frees 10,000 parts by each request, and 1,000 small objects together, while memory is full. expiry.py lets 10,000 parts expire.
- crowding.py frees the largest uploads all at once, while rows and unread replies fill memory.
- hangups.py abandons ranges of a part of 2 GiB, beside callers who stay.
- advice.py reads this page's advice on memory, measures the rows against it, and uses every connection within it.
