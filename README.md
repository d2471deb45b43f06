# Multipart uploads with quotas

A TCP server that takes an upload's numbered parts in parallel, reserves space for them under a project's limit and its department's, and makes an object of the versions that the caller finally names.

## Running it
`stet build` writes the program to tmp/main. Give it limits in bytes, and a token for each project:

```bash
cat > limits.json <<'END'
{"departments": {"science": {"limit": 1000, "projects": {"genomes": 600, "climate": 600}}}}
END
token=$(od -An -N16 -tx1 /dev/urandom | tr -d ' ')
TOKENS="science/genomes:$token" tmp/main --listen 127.0.0.1:9000 --limits limits.json &
```

Once it's listening, upload something from the same shell:

```bash
exec 3<> /dev/tcp/127.0.0.1/9000
ask() { printf '%s\n%s' "$1" "$2" >&3; read -r reply <&3; echo "$reply"; }

ask "LOGIN $token"            # OK science/genomes
ask "OPEN greeting"; id=${reply#OK }
ask "ANNOUNCE $id 1 6"        # OK 1:1
ask "ANNOUNCE $id 2 5"        # OK 2:2
ask "ANNOUNCE $id 3 590"      # ERR over_limit project science/genomes limit=600 stored=0 reserved=11 requested=590
ask "SEND $id 2:2 5" "world"
ask "SEND $id 1:1 6" "hello "
ask "COMPLETE $id 1:1 2:2"    # OK 11
ask "GET greeting"            # OK 11
head -c 11 <&3                # hello world
```

- `TOKENS` is a list of `department/project:token`, with commas between them. Nothing is encrypted, so use a trusted network or a TLS tunnel.
- `DATA` names the folder for its data, which is ./data by default. To back it up, stop the server and copy all of it, including parts/.
- The limits file is read at startup. It may also have `"policy": {"expire_after_seconds": 86400, "max_open_uploads": 10000, "max_parts": 100000}`, which are the defaults. The two counts are for each project, and `max_parts` includes the parts of its objects.

## The protocol
A request is one line of words with single spaces between them. The reply is `OK …` or `ERR reason …`, and a listing is `OK n` followed by n lines. Any of a project's connections can work on any of its uploads.

| Request | Reply | |
|-|-|-|
| `LOGIN token` | `OK department/project` | This has to come first. |
| `OPEN name` | `OK id` | Opens an upload. A name is up to 1,024 bytes of UTF-8, with no ASCII spaces or control characters. |
| `ANNOUNCE id number size` | `OK number:version` | Reserves space for a new version of a part, numbered 1 to 10,000. |
| `SEND id number:version size`, then the bytes | `OK sha256` | Stores that version, which replaces the part's earlier one. |
| `DROP id number:version` | `OK` | Frees one version, stored or reserved. |
| `COMPLETE id number:version …` | `OK size` | Makes an object of these versions, in this order, and frees the others. |
| `ABORT id` | `OK` | Frees the whole upload. |
| `GET name` | `OK size`, then the bytes | Downloads an object. |
| `DELETE name` | `OK` | Frees an object. |
| `PARTS id` | lines of `number:version size reserved` or `… stored sha256` | Lists an open upload's versions. |
| `UPLOADS [after-id]` | lines of `id name expiry` | Lists up to 1,000 open uploads. |
| `LIST [after-name]` | lines of `name size` | Lists up to 1,000 objects. |
| `USAGE` | lines of `project\|department name limit=… stored=… reserved=…` | Shows both quotas. |

| `ERR` | Why |
|-|-|
| `over_limit project\|department name limit=… stored=… reserved=… requested=…` | The part doesn't fit under that limit. |
| `too_many_uploads limit=…`, `too_many_parts limit=…` | The project has as many as the policy allows. |
| `no_upload`, `no_object` | The project has no such open upload, or no such object. |
| `missing_part n:v` | That version isn't held, or for COMPLETE, hasn't arrived. |
| `replaced_part n:v by n:w` | That version isn't held, and a later one is. |
| `repeated_part n:v`, `name_taken` | A COMPLETE names a version twice, or an object already has its name. |
| `already_stored n:v`, `wrong_size announced=…`, `taken_over n:v` | A SEND isn't needed, doesn't match its announcement, or was followed by another of the same version. |
| `login_first`, `bad_token`, `bad_request` | The line isn't acceptable. The connection is then closed. |
| `busy`, `server_full`, `failed` | The server is overloaded, is out of disk or memory, or couldn't save. The connection is then closed. |

After `failed` or no reply, a request may or may not have taken effect. ANNOUNCE, SEND and COMPLETE are safe to repeat.

## What's proved
These are about the server's saved records, and take the store library's word for its tables and for making one change at a time.
- Each project and department is charged exactly the sizes of its stored parts plus its open reservations, after every change. Each change is also checked for that before it's saved.
- Those sizes never add up to more than its saved limit, in whatever order the changes come.
- Completing an open upload is refused if it names a version that isn't stored, and a refused completion changes nothing. Storing a version leaves it as its part's only stored one.
- A completion that succeeds records just the named versions, in order, and leaves them untouched.
- The test for space passes exactly when a part fits both quotas that it's given, and otherwise picks one that the part doesn't fit. An announcement never removes a stored version.

That an object's parts don't change until it's deleted is checked on every change, and not proved.

## What's only tested
Everything else: that the files hold the bytes that were sent and are removed once they're freed, downloads, that the saved limits are the file's, that a valid request is accepted, the wording of replies, expiry, logins and keeping projects apart, and that confirmed writes survive crashes and power failures. Freeing space on a full disk relies on the store's reserve, and isn't tested.

test/load.py, which needs Python 3, runs the built server with a part twice the size of its memory, and with 10,000 parts over 100 connections.
