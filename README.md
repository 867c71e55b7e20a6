# Common Layers

Common Layers is an HTTP store for a school district's laptop setups. A *setup* is the complete set
of files for one kind of laptop, and most of those files are the same in many setups. The store
splits setups into *layers* that they share, so that technicians download and carry less.

Imaging staff upload each setup and then publish it, which gives it its layers. Each layer is a tar
archive. Before a school visit, a technician runs one command that fills a folder with the layers
that the visit needs. It downloads a *top-up*, which has only the *contents* (the bytes of files)
that the folder lacks, and rebuilds the layers from those.

## Running it

You need Stet, Python 3.8 or later, curl and tar. At the top of this project, build and start the
server:

    stet build
    STAFF_TOKENS=ann:change-this-staff-token TECHNICIAN_TOKENS=bo:change-this-technician-token tmp/main

In another shell, in the same folder, act as staff. Make two setups, upload them and publish them:

    mkdir -p tmp/art tmp/math
    seq 100000 | tee tmp/art/system > tmp/math/system
    echo paint > tmp/art/app; echo graphs > tmp/math/app

    export URL=http://127.0.0.1:8080 TOKEN=change-this-staff-token
    scripts/upload.py $URL art tmp/art
    scripts/upload.py $URL math tmp/math
    curl $URL/publications --oauth2-bearer $TOKEN --json '{"setups": ["art", "math"]}'

The reply counts three layers: one for each app, and one for the system that they share. Now act as
a technician, and fill a folder with those layers. You can run this again after any update:

    export TOKEN=change-this-technician-token
    scripts/top_up.py $URL tmp/bag art math

At the school you need no network. The folder's `visit.json` lists each setup's layers, and they can
be unpacked in any order. This unpacks `art`, and `diff` finds no difference from what was uploaded:

    layers='import json, sys; print(*{s["name"]: s["layers"] for s in json.load(sys.stdin)["setups"]}[sys.argv[1]])'
    mkdir tmp/laptop
    for id in $(python3 -c "$layers" art < tmp/bag/visit.json); do tar -xf tmp/bag/$id.tar -C tmp/laptop; done
    diff -r tmp/art tmp/laptop

**Unpack only into an empty folder.** Over an old one, files that were removed stay, and a changed
Python file of the same size can run as the old one.

## What's proved, and what's only tested

`stet prove --thorough` checks the proofs, and `stet test --thorough --scripts` runs the tests.

**These are proved of the server.**
- An upload saves just the paths, hashes and executable marks that were sent, and no two of its
  paths clash. A setup's new layers have each of those files once, and no other file.
- Every published setup is within the layer limit, and its layers are stored.
- A layer's id and size are those of its files, and no route changes or removes a layer or a file.
- A file's tar header has mode 755 if it's marked, and 644 if it isn't.
- An upload alters nobody's downloads. A publication or a removal alters only those of the setups
  that it names, and a published setup has downloads until it's removed.
- A visit gives each setup's own layers. It lists just the layers that are needed and not held, with
  their true sizes, and calls spare just those that are held and not needed.
- A top-up lists just the contents that were asked for and aren't held, once each.
- A visit that asks gets its top-up's true length, and just the held layers that share a content with
  those to fetch. The length stays the same later, unless a held layer is first published in between.
- Every route that saves anything is for staff only, and all but `/healthz` need a token.

The proofs say that a reply is right, and not that you'll get one. They know a file by its path,
hash, size and mark, and not by its bytes. They trust Stet's libraries to keep what's saved, and
don't look again at what an older release saved. A new route would need its own proof of what an
upload saves, of a layer's id and size, and that it publishes only the setups that it names.

**These are checked on every call.**
- A publication checks that its uploads haven't changed meanwhile, that two layers with one id have
  the same files, and that a reused layer has no file twice. It publishes nothing otherwise, and the
  proof that layers have exactly their files rests on that. Unless it regroups, it also checks that
  it replaces no layers that are up to date and within the limit.
- The server checks that a new file's content is stored, and checks a content's hash on every upload
  and download. The technicians' command checks each content and layer that it uses.

**These are only tested.**
- Both commands are only tested, and only on Linux. That includes rebuilding the store's archives
  byte for byte, going on after a failed run, and what `visit.json` lists. A limit on a file's size
  stands in for FAT32, and the full disk is a fake one.
- Tests check that the server reads and writes JSON, tells a staff token from a technician's, accepts
  valid requests, refuses bad paths and marks, and gives the right totals and lists of setups.
- They check that headers and bytes make archives that tar unpacks, and how much sharing saves.
- They try crashes, power cuts, full and damaged disks, callers who race, and an older release's data.
- The scripts in slow/ try the largest inputs, such as a file of 8 GiB and 100 setups of 250,000
  files. They take minutes, so you run them by hand, as the top of each one says.

## Uploading a setup

    TOKEN=... scripts/upload.py URL SETUP FOLDER

The command sends only the contents that the store lacks. An upload changes no download until you
publish the setup. If a file has a name that a setup can't, such as a Mac's `Icon` with its carriage
return, the command shows its path and what's wrong with it, and uploads nothing.

A setup may have 250,000 files, whose list has to fit in 64 MiB. The command reaches that limit
sooner with names that aren't ASCII: 220,000 Cyrillic paths got 413.

The store keeps a file's path, its bytes and whether it's *marked* as executable. It keeps no other
permissions, and no owners, times, links or empty folders. A marked file unpacks with mode 755, and
any other with 644.

- The command marks a file just when its owner may execute it, whoever runs the command. To change a
  mark, use `chmod u+x` or `chmod u-x`, and then upload and publish the setup again.
- Upload from a disk that keeps permissions. On a FAT stick or a network share, every file may look
  executable. On Windows only .exe, .com, .bat and .cmd files do, so upload a setup for Linux or Mac
  laptops from one of those systems.
- Give technicians the current scripts/top_up.py before you publish a mark. A copy from before marks
  fails on a marked layer, saying that its list of files doesn't match its id.

## The technicians' command

    TOKEN=... scripts/top_up.py URL FOLDER SETUP... [--prune]

The command is one file that needs only Python 3.8 or later. It saves each needed layer in the folder
as `ID.tar`, and the visit's reply as `visit.json`. It prints how many bytes of top-up it downloaded.
That leaves out each new layer's list of files, which takes about 100 bytes and the path for each file.

- It first checks each archive that the setups need, and each *source*, which is an old archive that
  has a needed content. It reports a damaged one, which then counts as not held.
- If it fails or is killed, run it again. It keeps the contents that had arrived whole, in working
  files, and asks for just the rest.
- If the disk has room for the new archives but not for the working files too, it says so, removes
  those, and downloads the remaining layers whole, which is a larger download.
- On a FAT32 stick each archive has to be under 4 GiB, but the top-up may be any size.
- `visit.json` lists that run's setups, and then the others that it listed before, in order and with
  the versions and layers that they had. Those aren't updated or checked. One is left out if an
  archive of it is missing, or was found damaged in this run and not rebuilt.
- Spare archives stay, and a folder with many old versions gets slower to check. `--prune` removes
  them as the run's last step, and `visit.json` then lists only that run's setups.

## How layers are chosen

No setup has more layers than the *layer limit*, which starts at 8. A publication gives new layers to
the setups that it names, all at once, and to no others.

1. Each setup takes the published layers that fit inside it: its own first, and then the largest.
2. Its remaining files are grouped by which of the setups need them, and which layers have them now.
3. While a setup has more groups than the limit, two are combined. Among its 32 smallest, it's the
   pair that duplicates the fewest bytes for each setup that it helps.

So publish related setups together. After many updates, or after raising the limit, publish them
with `"regroup": true`, and technicians download the new layers once. That ignores the layers that
only the named setups have. A layer that any other setup has is still reused where it fits, so name
those setups too.

A publication's `layer_limit` changes the limit for the whole store. To lower it, name every setup
that's over the new limit, or you get 409 `over_limit`.

The choice is greedy, and may not be the smallest. The tests make up a district of 312 setups, for
13 grades, 6 subjects and 4 models. It takes 186 GB with no sharing, 4.3 GB with a limit of 4, and
1.7 GB with 8. Changing or removing a file replaces each whole layer that has it, so changing one
shared file to a new one of 2 KB replaces 466 MB of that district's layers at a limit of 8. For a
technician who held them all, the top-up is only 3,584 bytes.

Setups that differ at random, and not by grade, subject or model, save far less, and are slow to
publish. A publication also has only 4 GiB to work in. That's enough for 1,000 similar setups of
250,000 files at a limit of 2, but at a limit of 1 it gets 500 and publishes nothing.

## Looking after the server

`STAFF_TOKENS` and `TECHNICIAN_TOKENS` are each a list of `name:token` pairs, with commas between
them. The server won't start without both, or if a token is in both. It listens on `HOST` (127.0.0.1)
and `PORT` (8080), and keeps everything in the folder `DATA` (data), with the files' bytes in its
contents/.

- **Stop the server to take a backup,** and copy all of that folder. A copy of a running store can
  lack contents, and a copy that's cut short can open with fewer setups.
- **Update the store before you hand out a new technicians' command,** since an old store may refuse
  what a new command sends.
- A crash during an upload can leave a hidden partial file in contents/.
- If the disk has lost or damaged a content, only a download finds out. It gets 500, or breaks off if
  it has begun, so never unpack a download that isn't complete. The log gives the content's hash, and
  `curl -T FILE $URL/contents/HASH --oauth2-bearer $TOKEN` mends it. Running scripts/upload.py again
  won't, since that only sends contents that the store has never had.

## Routes

| For staff | Body | Reply |
|-|-|-|
| `PUT /contents/:sha256` | A file's bytes | 204, or 400 `wrong_hash` |
| `PUT /setups/:name` | `{"files": [{"path", "sha256"}]}`, and optionally `executable` in a file | The setup, or 409 with the `missing` hashes to upload first |
| `POST /publications` | `{"setups": [name]}`, and optionally `layer_limit` and `regroup` | `layer_count`, `bytes`, `new_bytes` and `bytes_without_sharing` |
| `DELETE /setups/:name` | | 204. Its layers stay |

| For technicians and staff | Body | Reply |
|-|-|-|
| `POST /visits` | `{"setups": [name], "held": [id]}`, and optionally `top_up` | Each of the `setups` with its layers, the layers to `fetch`, `fetch_bytes`, and the held layers that are `spare` |
| `POST /top-ups` | `{"layers": [id], "held": [id]}`, and optionally `after`, `skip` and `through` | An archive of the contents that are in `layers` and not in `held` |
| `GET /setups/:name` | | `name`, `uploaded_version`, `published_version` and `layers` |
| `GET /setups?from=&limit=` | | `layer_limit`, a page of `setups`, and `next`, to pass as `from` |
| `GET /layers/:id` | | `id`, the archive's `bytes`, and its `files`, with `"executable": true` on the marked ones |
| `GET /layers/:id/tar` | | The archive |

A refusal is `{"error", "message"}`, with a `field` if it's about one input, setup or path.
`GET /healthz` needs no token. `executable` is false if it's left out, and any value but `true` or
`false` gets 400, even `null`. NOTES.md has the other limits on a request.

A layer's id, like a setup's version, is the SHA-256 of what `sha256sum` prints for its files, in the
byte order of their paths. A marked file's line is the one from `sha256sum --binary`, which has `*`
in place of the second space.

A top-up has each content once, named by its SHA-256, in ascending order and with mode 644. A layer's
download that breaks off starts again, but a top-up can go on: pass the last hash that arrived whole
as `after`. `skip` lists any other contents to leave out, and `through` leaves out every hash past it,
so that a long `skip` can be spread over several requests. An unknown hash in `held` or `skip` is
ignored, and the first in `layers` gets 404.

A visit with `"top_up": true` also gives `top_up_bytes`, the length of the top-up for its `fetch` and
`held`, and `sources`, the held layers that share a content with `fetch`. A source may be spare too, so
keep it until the new layers are rebuilt.
