# Common Layers

An HTTP store that factors a school district's laptop setups into shared layers of files, so that
technicians carry and download less.

Imaging staff upload each setup's complete set of files, and then publish setups, which turns them
into layers. A technician names the setups for a visit and the layers that they hold, and is told
what to fetch. Each layer is a tar archive, and a setup's layers can be unpacked in any order.

## Running it

    stet build
    STAFF_TOKENS=ann:change-this-staff-token TECHNICIAN_TOKENS=bo:change-this-technician-token tmp/main

Each of those settings is a list of `name:token` pairs, with commas between them. It listens on
`HOST` (127.0.0.1) and `PORT` (8080), and keeps everything in the folder `DATA` (data). A backup
needs all of that folder, since the files' bytes are beside the store, in its contents/.

In another shell, upload two folders and publish them:

    mkdir -p tmp/art tmp/math
    seq 100000 | tee tmp/art/system > tmp/math/system
    echo paint > tmp/art/app; echo graphs > tmp/math/app

    export URL=http://127.0.0.1:8080 TOKEN=change-this-staff-token
    scripts/upload.py $URL art tmp/art
    scripts/upload.py $URL math tmp/math
    curl $URL/publications --oauth2-bearer $TOKEN --json '{"setups": ["art", "math"]}'

Then, as a technician, fetch and unpack one of them:

    export TOKEN=change-this-technician-token
    curl $URL/visits --oauth2-bearer $TOKEN --json '{"setups": ["art"], "held": []}' > tmp/visit.json
    mkdir -p tmp/laptop
    for id in $(grep -oP '"id":"\K\w+' tmp/visit.json); do
      curl -f $URL/layers/$id/tar --oauth2-bearer $TOKEN -o tmp/$id.tar && tar -xf tmp/$id.tar -C tmp/laptop
    done
    diff -r tmp/art tmp/laptop

## Routes

| For staff | Body | Reply |
|-|-|-|
| `PUT /contents/:sha256` | A file's bytes | 204, or 400 `wrong_hash` |
| `PUT /setups/:name` | `{"files": [{"path", "sha256"}]}` | The setup, or 409 with the `missing` hashes to upload first |
| `POST /publications` | `{"setups": [name]}`, and optionally `layer_limit` and `regroup` | `layer_count`, `bytes`, `new_bytes` and `bytes_without_sharing` |
| `DELETE /setups/:name` | | 204. Its layers stay |

| For technicians and staff | Body | Reply |
|-|-|-|
| `POST /visits` | `{"setups": [name], "held": [id]}` | Each of the `setups` with its layers, the layers to `fetch`, `fetch_bytes`, and the held layers that are `spare` |
| `GET /setups/:name` | | `name`, `uploaded_version`, `published_version` and `layers` |
| `GET /setups?from=&limit=` | | `layer_limit`, a page of `setups`, and `next`, to pass as `from` |
| `GET /layers/:id` | | `id`, the archive's `bytes`, and its `files` |
| `GET /layers/:id/tar` | | The archive |

A refusal is `{"error", "message"}`, with a `field` if it's about one input, setup or path.
`GET /healthz` needs no token. A layer's id, like a setup's version, is the SHA-256 of what
`sha256sum` prints for its files, in the byte order of their paths.

## How layers are chosen

A publication gives new layers to the setups that it names, all at once, and to no others.

1. Each setup takes the published layers that fit inside it: its own first, and then the largest.
2. Its remaining files are grouped by which of the setups need them, and which layers have them now.
3. While a setup has more groups than the limit, two are combined. Among its 32 smallest, it's the
   pair that duplicates the fewest bytes for each setup that it helps.

So publish related setups together. After many updates, or after raising the limit, publish them
with `"regroup": true`. That ignores their present layers, and technicians download the new ones once.

An update isn't always a small download. Adding files to a setup adds a layer of just those, if the
limit has room for it. But changing or removing a file replaces every layer that has it, and
technicians fetch the rest of those layers' files again. In the test district below, changing one
shared file to a new one of 2 KB costs a technician who held every layer 466 MB at a limit of 8. At
a limit of 4, where four layers have that file, it costs 2.1 GB.

The limit starts at 8, and a publication's `layer_limit` changes it for the whole store. To lower
it, name every setup that's over the new limit, or you get 409 `over_limit`.

The choice is greedy, and may not be the smallest. A test district of 312 setups takes 186 GB with
no sharing, 4.3 GB with a limit of 4, and 1.7 GB with 8. Setups that differ at random, and not by
grade, subject or model, save far less: 16%, when each of 200 lacked its own twentieth of the files.

## What's checked

**Proved**
- No route edits or removes a published layer's list of files, or a file's path, hash or size.
- A plan covers just the setups that were named, and saving it leaves every other setup's list of
  layers as it was. That uploads and removals leave other setups alone is only tested.
- A visit is answered whenever all of its setups are published. Each layer that they need is then
  held or listed to fetch, and isn't called spare. None is listed twice, or if it's held or not needed.
- Every route that saves anything is for staff only. Telling staff by their token is only tested.

**Checked as it runs**
- Before a publication is saved, each setup's layers are compared with its upload, and their number
  with the limit. The comparison is proved to pass only if they have the same files, as many times
  each. That the planner's answers always pass is only tested.
- A content's hash is checked when it's uploaded and on every download. If the disk has damaged it,
  the download fails or breaks off. Uploading it again mends it.

**Only tested**
- Reading an upload, refusing bad paths, and writing the archives, which the system's tar unpacks.
- How much is saved, and two updates to the test district at a limit of 8. Adding three files to one
  setup is a small download. Changing one shared file has the whole of its layer fetched again.
- Crashes, power cuts, a full disk, callers who race, and random histories against a plain model.
- Size, by slow/largest.py: a file of 8 GiB, 1,000 setups in one publication, and 100 setups of
  250,000 files in another. Each publication took under 10 s, and the server about 1 GB of memory.
