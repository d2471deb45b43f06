# Multipart uploads with quotas

This TCP server lets several departments share one disk. Each department has a limit on its space, and so does each of its projects. A project uploads a file as numbered parts, over as many connections as it likes, and the server reserves space for each part before it arrives. The project then names the versions to keep, and they become an object that it can download. An upload that's abandoned expires.

## Uploading a file
Run `stet build`, which writes the program to tmp/main. Then paste this into bash, to start a server with limits in bytes, a token for one project, and another for its department's manager:

```bash
cat > limits.json <<'END'
{"departments": {"science": {"limit": 1000, "projects": {"genomes": 600, "climate": 600}}}}
END
token=$(od -An -N16 -tx1 /dev/urandom | tr -d ' ')
manager=$(od -An -N16 -tx1 /dev/urandom | tr -d ' ')
TOKENS="science/genomes:$token,science:$manager" tmp/main --listen 127.0.0.1:9000 --limits limits.json &

connect() { exec 3<> /dev/tcp/127.0.0.1/9000; }
ask() { printf '%s\n%s' "$1" "$2" >&3; read -r reply <&3; echo "$reply"; }
until connect 2> /dev/null; do sleep 0.1; done
```

Now upload two parts, join them, and read the object back. The comments show the replies.

```bash
ask "LOGIN $token"            # OK science/genomes
ask "OPEN greeting"           # OK <id>
id=${reply#OK }
ask "ANNOUNCE $id 1 6"        # OK 1:1
ask "ANNOUNCE $id 2 5"        # OK 2:2
ask "ANNOUNCE $id 3 590"      # ERR over_limit project science/genomes limit=600 stored=0 reserved=11 requested=590
ask "SEND $id 2:2 5" "world"  # OK <sha256>
ask "SEND $id 1:1 6" "hello " # OK <sha256>
ask "COMPLETE $id 1:1 2:2"    # OK 11
ask "GET greeting"            # OK 11
head -c 11 <&3; echo          # hello world
```

The examples below go on in the same shell. When you've finished, `kill $!` stops the server. **Nothing is encrypted,** so use a trusted network or a TLS tunnel.

## The protocol
A request is one line of words with single spaces between them, which may end in LF or CR LF. The reply is `OK …` or `ERR reason …`, and a listing is `OK n` followed by n lines. Any of a project's connections can work on any of its uploads.

| A project's request | Reply | |
|-|-|-|
| `LOGIN token` | `OK department/project` | This has to come first. |
| `OPEN name` | `OK id` | Opens an upload. A name is up to 1,024 bytes of UTF-8, with no ASCII spaces or control characters. |
| `ANNOUNCE id number size` | `OK number:version` | Reserves space for a new version of a part, numbered 1 to 10,000. |
| `SEND id number:version size`, then the bytes | `OK sha256` | Stores that version, which replaces the part's earlier one. |
| `DROP id number:version` | `OK` | Frees one version, stored or reserved. |
| `COMPLETE id number:version …` | `OK size` | Makes an object of these versions, in this order, and frees the others. |
| `ABORT id` | `OK` | Frees the whole upload. |
| `GET name [offset [length]]` | `OK n`, then n bytes | Downloads an object, or its bytes from `offset`, where the first is 0. It stops after `length` bytes or at the object's end. Both numbers are 0 to 2^60. |
| `DELETE name` | `OK` | Frees an object. |
| `PARTS id` | lines of `number:version size reserved` or `… stored sha256` | Lists an open upload's versions. |
| `UPLOADS [after-id]` | lines of `id name expiry` | Lists up to 1,000 open uploads. |
| `LIST [after-name]` | lines of `name size` | Lists up to 1,000 objects. |
| `USAGE` | lines of `project\|department name limit=… stored=… reserved=…` | Shows both quotas. |

After `failed` or no reply, a request may or may not have taken effect. ANNOUNCE, SEND and COMPLETE are safe to repeat.

COMPLETE looks for each named version's file, unless it repeats one that succeeded. It reads none of their bytes, so only a download finds bytes that have changed.

### Downloading
**A download is known to be good only if it reaches its promised size.** The server checks each part against its SHA-256 hash. If the object is deleted meanwhile, or a file is damaged or can't be read, it resets the connection before that size. Discard a download that ends short, or resume it from the bytes that have arrived:

```bash
ask "GET greeting 4"          # OK 7
head -c 7 <&3; echo           # o world
```

- **Don't resume if the name may have been deleted and used again.** You'd join the start of one object to the end of another, with no error.
- **Don't resume after a damaged file has been put right,** since you'd keep any wrong bytes that you already had. If you can't rule that out, download in ranges, and keep only those that arrive whole.
- **A range reads the whole of each part that it takes a byte from,** and no other part, and may be silent meanwhile. If you'll want small ranges, upload small parts.
- **Keep your sending side open until a range has arrived.** Closing it counts as hanging up, and a download whose caller has hung up is reset once it has been silent for five seconds. A hang-up behind over 64 KiB of further requests may go unnoticed until the part has been read.

### Managing a department
A manager can see where its department's space is, free what's abandoned, and divide the space anew while the server runs. It names a project without its department, and may send only these requests:

| A manager's request | Reply | |
|-|-|-|
| `LOGIN token` | `OK department` | This has to come first. |
| `USAGE` | a line of `department name limit=… stored=… reserved=…` | Shows the department's quota. |
| `PROJECTS [after-name]` | lines of `project department/project limit=… stored=… reserved=…` | Lists up to 1,000 of its projects, in byte order of name. |
| `HELD project [after-id]` | lines of `id stored=… reserved=… expiry` | Lists up to 1,000 of a project's open uploads, in the order of UPLOADS. |
| `CANCEL project id` | `OK` | Does what that project's ABORT would, and logs the project and the id. |
| `SETLIMITS project bytes …` | `OK` | Sets the limits of 1 to 1,000 different projects, all at once or not at all. It disturbs no transfer. The first pair that's refused decides the reply. |

Here the manager moves space from genomes to climate:

```bash
connect
ask "LOGIN $manager"                     # OK science
ask "SETLIMITS genomes 10 climate 990"   # ERR below_use project science/genomes limit=600 stored=11 reserved=0 requested=10
ask "SETLIMITS genomes 100 climate 900"  # OK
```

### Refusals
| `ERR` | Why |
|-|-|
| `over_limit project\|department name limit=… stored=… reserved=… requested=…` | The part doesn't fit under that limit. |
| `below_use project name limit=… stored=… reserved=… requested=…` | The project has more stored and reserved than the limit that SETLIMITS asked for. |
| `no_project name` | The limits file doesn't list that project under the manager's department. |
| `too_many_uploads limit=…`, `too_many_parts limit=…` | The project has as many as the policy allows. |
| `too_many_connections limit=…` | The token is good, but its project or manager has as many connections as the policy allows. The connection is then closed. |
| `no_upload`, `no_object` | The project has no such open upload, or no such object. |
| `bad_range size=…` | A GET's offset is beyond the object's size. One that equals it gets `OK 0`. |
| `missing_part n:v` | That version isn't held, or for COMPLETE, hasn't arrived. |
| `replaced_part n:v by n:w` | That version isn't held, and a later one is. |
| `repeated_part n:v`, `name_taken` | A COMPLETE names a version twice, or an object already has its name. |
| `damaged_part n:v` | A COMPLETE that's otherwise good names a version whose file is missing or isn't of its stored size, and this is the first such. Announce and send that part again. |
| `already_stored n:v`, `wrong_size announced=…`, `taken_over n:v` | A SEND isn't needed, doesn't match its announcement, or was followed by another of the same version. |
| `login_first`, `bad_token`, `bad_request` | The line isn't acceptable. The connection is then closed. |
| `forbidden` | A project sent a manager's request, or a manager sent a project's. The connection is then closed. |
| `busy`, `server_full`, `failed` | The server is overloaded, is out of disk or memory, or couldn't save. The connection is then closed. |

## Running a server
- `TOKENS` lists `department/project:token` for each project and `department:token` for each manager, with commas between them. The limits file has to list each of those. A token of over 1,018 bytes can never log in.
- `DATA` names the folder for the data, which is ./data by default. To back it up, stop the server and copy all of it, including parts/.
- The limits file may also have `"policy": {"expire_after_seconds": 86400, "max_open_uploads": 10000, "max_parts": 100000, "max_connections": 128}`, which are the defaults. The three counts are for each project, and `max_parts` includes the parts of its objects. `max_connections` is at least 1, and each manager has that many too.

| Exit code | What it means |
|-|-|
| 0 | The server shut down cleanly, after SIGTERM or SIGINT. |
| 1 | It failed for a reason that isn't below, such as a port that's in use or limits that it couldn't save. |
| 2 | A flag, a setting or the limits file is wrong, or doesn't suit the saved data. The log says how. |
| 3 | Another server is using the same data. |
| 4 | The saved records are damaged. |
| 101 | A bug caused a panic outside any connection. |
| 102 | It ran out of memory. |
| 143 | A shutdown interrupted a write. |

### Changing the limits
The server reads the limits file when it starts, and never writes to it. Only the file sets a department's limit, or adds or removes a project. A limit that a manager sets survives crashes and restarts, until a successful start finds that project's number in the file changed, or finds the project left out. So ask PROJECTS or USAGE for the limits that apply.

A start is refused with code 2 if a project or a department uses more than the limit that would apply, or if the file leaves out a project that still has an object or an unexpired upload. So empty a project before you remove it. A start that's refused, or that can't have its port, changes no limit.

### Choosing `max_connections`
Allow as many as a project needs for its parallel parts, but keep `(projects + managers) × max_connections` well below what the whole server can hold, or some callers can make the others get `busy`. It holds a little under half as many connections as its limit on open files (`ulimit -n`), so 1,024 files give 448. Connections that haven't logged in take some of those too.

### Choosing its memory
The server uses the machine's memory, or as many bytes as `STET_MEMORY` says. Projects get no share of it: once three quarters is in use, SETLIMITS and everyone's requests that add data get `server_full`. So give it enough for every project to reach the policy's counts, which takes no space if the parts are empty.

| For each of a project's | Allow | At the default |
|-|-|-|
| `max_open_uploads` | 2 KB | 20 MB |
| `max_parts` | 4 KB | 400 MB |
| `max_connections` | 2 MB | 256 MB |

Add those up for all of the projects, with the last row for each manager too. Add a third more, and then add 256 MiB for the server itself. Under the default policy, that's 902 MB for each project and 342 MB for each manager, on top of the 256 MiB. That allows for the longest names and the largest unread replies, so no login within the policy and no sound download fails for lack of memory.

With less, logins may get `busy`, since the server lets in at most one connection for each 768 KiB, and downloads may be reset. **Never give it less than 256 MiB.** With that much, DROP, ABORT, CANCEL, DELETE and expiry work while memory is full, at every size, so that's how to get some back.

### Trouble with the disk
If the disk fills, SETLIMITS and requests that add data get `server_full`. DROP, ABORT, CANCEL, DELETE and expiry still work, if they fit in what's left of the store's reserve of about 1.3 MB. An object of 10,000 parts fits, and so does an upload of 12,000 versions. **The largest upload, of 20,000 versions, can't be aborted or cancelled, and doesn't expire, on a completely full disk.** DROP its versions one at a time, until ABORT works.

When a download is cut short or COMPLETE gives `damaged_part`, the log names the project and any file that's to blame. One file that can't be removed keeps up to 99 other freed files on the disk until it can be, and the log doesn't name it.

## What's proved, and what's only tested
The proofs are about the server's records, and not the disk. They cover well-formed requests that don't panic, any of which can still get `busy`, `server_full` or `failed`. They trust the store and mailbox libraries, and assume data that began empty and was saved by code that keeps these rules. Each point says first what's proved.

- **Space.** Each project and department is charged exactly its stored parts plus its open reservations, and never more than its saved limit, in whatever order the changes come. An accepted part fitted both limits, and a refusal for space names a limit that the part doesn't fit. Which of two such limits it names is only tested.
- **Limits.** Neither a project's request nor expiry changes a limit. Applying the limits file keeps a manager's limit just if the project's number is unchanged. Reading the file, when it's applied, and which starts are refused are only tested.
- **Completing.** The records accept a new COMPLETE exactly when the upload is the project's and open, each version is stored and named once, and the name is free. The object is just those versions, in order, and the others are freed. A refusal or a repeat changes nothing. When `damaged_part` is given is only tested.
- **Freeing.** DROP, ABORT, CANCEL and DELETE free no stored version beyond what they name, and expiry takes only an upload whose time has run out. That expiry comes on time, and that freeing works when the disk or memory is full, are only tested.
- **Downloading.** An object doesn't change until it's deleted, and a version counts as stored only once its file has been synced. A GET that finishes has sent its range's bytes from each part, once and in order. The last bytes from a part under 2^60 bytes are sent only after all of it has matched its recorded hash. It's only tested that the hash is of what SEND was given, that the n in `OK n` is right, that nothing else is sent among the bytes, and that a GET with no range asks for everything.
- **Projects.** A connection acts as the caller whose token it gave. No project's request changes, lists or downloads another project's uploads or objects. Checking the token, and that no reply's text shows more of others than the department's totals, are only tested. Timing, `busy` and `server_full` do depend on what others are doing.
- **Managers.** No manager's request changes an object, another department's uploads or limits, or its own department's limit. An accepted CANCEL frees just the upload that it names, and an accepted SETLIMITS sets just the limits that it names. That a refused SETLIMITS changes nothing, that a manager learns no upload's or object's name or contents, and which requests are `forbidden` are only tested.
- **Connections.** A caller's count of connections never goes over the limit, and a login is refused for it only at the limit. It's only tested that the limit is the policy's, and that a connection stops being counted when it ends.

That a new upload's or file's id isn't in use is checked each time one is made.

Everything else is only tested. That includes parsing requests and wording replies, that a part's file holds what was sent and is removed once it's freed, that confirmed writes survive crashes and power failures, that no request panics, and how much memory is enough. `stet prove` checks the proofs. `stet test --scripts` compares the real server with a plain model, simulates races and faults, and runs the built server at its largest sizes, which needs Python 3 and bash.
