# Common Layers

An HTTP store that factors a school district's laptop setups into shared layers of files, so that
technicians carry and download less.

Imaging staff upload each setup's complete set of files, and then publish setups, which turns them
into layers. A technician names the setups for a visit and the layers that they hold, and is told
what to fetch. Each layer is a tar archive, and a setup's layers can be unpacked in any order. One
command downloads just the contents that a technician lacks, as a top-up, and rebuilds the layers.

## Running it

    stet build
    STAFF_TOKENS=ann:change-this-staff-token TECHNICIAN_TOKENS=bo:change-this-technician-token tmp/main

Each of those settings is a list of `name:token` pairs, with commas between them. It listens on
`HOST` (127.0.0.1) and `PORT` (8080), and keeps everything in the folder `DATA` (data). A backup
needs all of that folder, since the files' bytes are beside the store, in its contents/.

If a download fails because the disk has lost or damaged a content, the log gives its hash. Send that
file again with `curl -T FILE $URL/contents/HASH --oauth2-bearer $TOKEN`. Running scripts/upload.py
again won't mend it, since that only sends contents that the store has never had.

In another shell, upload two folders and publish them:

    mkdir -p tmp/art tmp/math
    seq 100000 | tee tmp/art/system > tmp/math/system
    echo paint > tmp/art/app; echo graphs > tmp/math/app

    export URL=http://127.0.0.1:8080 TOKEN=change-this-staff-token
    scripts/upload.py $URL art tmp/art
    scripts/upload.py $URL math tmp/math
    curl $URL/publications --oauth2-bearer $TOKEN --json '{"setups": ["art", "math"]}'

If a file has a name that a setup can't, such as a Mac's `Icon` with its carriage return, the upload
command shows its path and what's wrong with it, and uploads nothing.

Then, as a technician, fill a folder with their layers. Run this again after any update:

    export TOKEN=change-this-technician-token
    scripts/top_up.py $URL tmp/bag art math

At the school, unpack one of the setups from that folder, with no network:

    layers='import json, sys; print(*{s["name"]: s["layers"] for s in json.load(sys.stdin)["setups"]}[sys.argv[1]])'
    mkdir -p tmp/laptop
    for id in $(python3 -c "$layers" art < tmp/bag/visit.json); do tar -xf tmp/bag/$id.tar -C tmp/laptop; done
    diff -r tmp/art tmp/laptop

## Marking a file as executable

A marked file has mode 755 in its layer, and every other file has 644. No other permission is kept.
scripts/upload.py marks a file just when its owner may execute it, so use `chmod u+x` to mark one and
`chmod u-x` to take the mark off. Then upload and publish the setup again:

    chmod u+x tmp/art/app
    export TOKEN=change-this-staff-token
    scripts/upload.py $URL art tmp/art
    curl $URL/publications --oauth2-bearer $TOKEN --json '{"setups": ["art"]}'

If you send `PUT /setups/:name` yourself, give the file `"executable": true`. Leaving that out is the
same as `false`, and any other value gets 400.

- Changing a mark replaces the file's layer, but adds nothing to a top-up.
- Upload from a disk that keeps permissions. On a FAT stick or a network share, every file may look
  executable, and on Windows only .exe, .com, .bat and .cmd files do.
- Give technicians the current scripts/top_up.py before you publish a mark. A copy from before marks
  fails on a marked layer, saying that its list of files doesn't match its id.

## The technicians' command

    TOKEN=... scripts/top_up.py URL FOLDER SETUP... [--prune]

It needs only Python 3.8 or later. It downloads the contents that the folder lacks, rebuilds each
needed layer there as `ID.tar`, and saves the visit's reply as `visit.json`. It prints how many
bytes of top-up it downloaded. That leaves out each new layer's list of files, which it also gets, at
about 100 bytes and the path for each file.

- `setups` in `visit.json` has that run's setups, and then the others that it listed before, in order
  and with the versions and layers that they had. Those aren't updated or checked. One is left out if
  an archive of it is missing, or was found damaged in this run and not rebuilt. After `--prune`, only
  that run's setups are listed.
- It first checks each archive that the setups need, and each source. A damaged one is reported, and
  counts as not held.
- If it fails or is killed, run it again. It keeps the contents that had arrived whole, in working
  files, and asks for just the rest.
- If the disk has room for the new archives but not for the working files too, it says so, removes
  those, and downloads the remaining layers whole. That's a larger download, and a layer that breaks
  off starts again.
- On a FAT32 stick each archive has to be under 4 GiB, but the top-up may be any size.
- Spare archives stay. `--prune` removes them, as its last step. Old versions of a layer are all
  sources, so a folder that's never pruned gets slower to check.

## Routes

| For staff | Body | Reply |
|-|-|-|
| `PUT /contents/:sha256` | A file's bytes | 204, or 400 `wrong_hash` |
| `PUT /setups/:name` | `{"files": [{"path", "sha256"}]}`, and optionally `executable` in a file | The setup, or 409 with the `missing` hashes to upload first |
| `POST /publications` | `{"setups": [name]}`, and optionally `layer_limit` and `regroup` | `layer_count`, `bytes`, `new_bytes` and `bytes_without_sharing` |
| `DELETE /setups/:name` | | 204. Its layers stay |

| For technicians and staff | Body | Reply |
|-|-|-|
| `POST /visits` | `{"setups": [name], "held": [id]}`, and optionally `top_up` | Each of the `setups` with its layers, the layers to `fetch`, `fetch_bytes`, and the held layers that are `spare` |
| `POST /top-ups` | `{"layers": [id], "held": [id]}`, and optionally `after`, `skip` and `through` | An archive of the contents that are in `layers` and not in `held` |
| `GET /setups/:name` | | `name`, `uploaded_version`, `published_version` and `layers` |
| `GET /setups?from=&limit=` | | `layer_limit`, a page of `setups`, and `next`, to pass as `from` |
| `GET /layers/:id` | | `id`, the archive's `bytes`, and its `files`, with `"executable": true` on the marked ones |
| `GET /layers/:id/tar` | | The archive |

A refusal is `{"error", "message"}`, with a `field` if it's about one input, setup or path.
`GET /healthz` needs no token. A layer's id, like a setup's version, is the SHA-256 of what
`sha256sum` prints for its files, in the byte order of their paths. A marked file's line is the one
from `sha256sum --binary`, which has `*` in place of the second space.

A top-up has each content once, named by its SHA-256, in ascending order and with mode 644. To go on
with a broken one, pass the last hash that arrived whole as `after`. `skip` lists any other contents to
leave out, and `through` leaves out every hash past it, so that a long `skip` can be spread over several
requests. An unknown hash in `held` or `skip` is ignored, and the first in `layers` gets 404.

A visit with `"top_up": true` also gives `top_up_bytes`, the length of the top-up for its `fetch` and
`held`, and `sources`, the held layers that share a content with `fetch`. A source may be spare too, so
keep it until the new layers are rebuilt.

## How layers are chosen

A publication gives new layers to the setups that it names, all at once, and to no others.

1. Each setup takes the published layers that fit inside it: its own first, and then the largest.
2. Its remaining files are grouped by which of the setups need them, and which layers have them now.
3. While a setup has more groups than the limit, two are combined. Among its 32 smallest, it's the
   pair that duplicates the fewest bytes for each setup that it helps.

So publish related setups together. After many updates, or after raising the limit, publish them
with `"regroup": true`. That ignores their present layers, and technicians download the new ones once.

Changing or removing a file replaces each layer that has it, for the setups that are published. In
the test district below, changing one shared file to a new one of 2 KB replaces 466 MB of layers at
a limit of 8, and 2.1 GB at a limit of 4. For a technician who held every layer, the top-up is 3,584
bytes.

The limit starts at 8, and a publication's `layer_limit` changes it for the whole store. To lower
it, name every setup that's over the new limit, or you get 409 `over_limit`.

The choice is greedy, and may not be the smallest. A test district of 312 setups takes 186 GB with
no sharing, 4.3 GB with a limit of 4, and 1.7 GB with 8. Setups that differ at random, and not by
grade, subject or model, save far less: 16%, when each of 200 lacked its own twentieth of the files.
They're slow to plan too: 400 such setups of 100,000 files took 100 s. A publication also has only
4 GiB to work in. That's enough for 1,000 similar setups of 250,000 files at a limit of 2, but at a
limit of 1 it gets 500 and publishes nothing.

## What's checked

**Proved**
- *Uploads.* The saved upload has just the paths, hashes and marks that were sent, and its version is
  the hash of that list. No path comes twice, or is both a file and a folder. A well-formed list fails
  its checks only for such a clash, or for a content that's missing.
- *Exactness.* Whenever any route gives a setup new layers, they have each file of its latest upload
  once, and no other file.
- *The limit.* After any change, every published setup is within the limit, and its layers are
  stored. Combining groups never gets stuck, and ends within the limit.
- *Layers.* No route edits or removes a layer, or a file's path, hash, size or mark. Each layer of a
  publication has the hash of its files as its id, and the size of their archive as its `bytes`. It's
  stored as it was planned, and listed with those files.
- *Marks.* A setup's layers have each file marked just as it was in the upload that was published. A
  file's tar header has mode 755 if it's marked and 644 if it isn't, and the same length either way.
  No entry of a top-up is marked.
- *Other setups.* Uploading a setup alters nobody's downloads. A removal or a publication alters
  only those of the setups that its request names. A published setup has downloads until it's removed.
- *Visits.* A visit's list is worked out just when all of its setups are published. It gives each
  one's own version and layers. `fetch` is the layers that are needed and not held, and `spare` is
  those that are held and not needed, once each. Each size is that layer's, and `fetch_bytes` is
  their sum.
- *Top-ups.* A top-up is worked out just when all of its `layers` are stored. It lists just the
  contents that are in those layers and in no held one, leaving out those in `skip`, up to `after` or
  past `through`. Each comes once, named by its hash, in ascending order, and the length is that of
  their archive.
- *A visit's top-up.* A visit has `top_up_bytes` and `sources` just when it asks for them. The first is
  the length of the top-up for its `fetch` and `held`. That stays the same later, unless a held layer
  is first published in between. The second is just the held layers that share a content with
  `fetch`, once each and in order.
- *Callers.* Every route that saves anything is for staff only, and all but `/healthz` need a token.
  That a token is taken for the right kind of caller, staff or technician, is only tested.

**Where the proofs stop**
- To the proofs, a file is a path, a hash, a size and a mark. They don't cover its bytes, on the disk
  or in a download. Those are checked as it runs, and putting headers and bytes together into an
  archive is only tested.
- They say that a reply is right, and not that you'll get one. That a valid request is accepted, and
  doesn't panic or run out of time or memory, is only tested.
- They leave out reading and writing JSON, and both Python scripts. They trust Stet's libraries to
  keep what's saved.
- An upload's files, and a layer's id and size, are proved right when they're worked out. They stay
  right because no file ever changes, which has its own proof.
- Three things are proved only of today's routes, so a new route would need its own proof: what an
  upload saves, a layer's id and size, and that only the named setups are published.
- They start from an empty store, and don't look again at rows that an older release saved.

**Checked as it runs**
- The proof of exactness rests on three checks in each publication, which publishes nothing if one
  fails: each upload is still the one that was planned for, two layers with one id have the same
  files, and a reused layer has no file twice.
- Unless it regroups, a publication never replaces layers that are of the setup's latest upload and
  within the limit, even if publications overlap. It's proved to check that, and gets 409 otherwise.
  That a publication which runs alone passes the check is only tested.
- Exactness and the limit are also checked before each change is saved. So is that a new file's
  content is stored and has that size, which isn't proved.
- A content's hash is checked when it's uploaded and on every download. If the disk has damaged it,
  the download gets 500, or breaks off short of its length if it has begun. What arrived may have
  the damaged bytes, so unpack only a download that's complete. Uploading the content again mends it.
- The command checks each content's hash as it arrives, and again as it's copied into a layer. It
  checks a new layer's list of files against its id, and its archive's size against the visit's. A
  layer that it downloads whole is checked against its id.

**Only tested**
- Refusing bad paths, a publication's totals, what `GET /setups` and `GET /setups/:name` show, and
  that the system's tar unpacks the archives.
- That the system's tar gives unpacked files their modes, which files the upload command marks, and
  that an `executable` other than `true` or `false` is refused.
- That a store and a technician's folder from before marks work as they did.
- That damage is caught before and during a download.
- How much is saved, and two updates to the test district at a limit of 8. Adding three files to one
  setup is a small download. Changing one shared file replaces its layer, and tops up just that file.
- That a rebuilt layer is the store's archive byte for byte. The command has its own code for
  headers, and tests compare the two at each length of path where a header changes, with and without
  a mark.
- The rest of the command: damaged archives, cut connections, kills, a failed write, updates between
  runs, two runs at once and pruning. It has only been run on Linux, and is tested with Python 3.11.
- That running the command again finishes the job, that it's sent just the contents that it lacks, and
  that each setup in `visit.json` unpacks to its version. test/histories.py checks those after each run
  of a random history. A limit on a file's size stands in for FAT32, and the full disk is a fake one.
- How long going on takes, by slow/going_on_in_full.py: at most 1.3 times as long as in an empty folder,
  for up to 60,000 files. Passing over 250,000 contents that arrived for other setups adds 0.7 s.
- That the upload command refuses just the names that the store does. It has its own copy of the rule.
- Crashes, power cuts, a full disk, callers who race, and random histories against a plain model.
- Size, by slow/largest.py: a file of 8 GiB, 1,000 setups in one publication, and 100 setups of
  250,000 files in another. Each publication took under 10 s, and the server about 1.2 GB of memory.
  A visit with `top_up` took under 1 s, for those 100 setups or for 250,000 different contents. The
  command took up to 12 s and 320 MB for 250,000 files, marked or not, and 40 s and 24 MB for the
  8 GiB file. It got two layers of 2.5 GB with files limited to under 4 GiB. The upload command took
  9 s for 250,000 small marked files.
  test/long_lists.py lowers the limit for 10,000 small setups, and sends the largest visit and top-up.
