# Send Whole Claims First

After a storm, an insurance adjuster has many inspections on a laptop, a weak phone signal and a
costly satellite link. `wholeclaims` uploads their photographs over both links at once, so that
whole claims can be reviewed before the battery runs out. For each claim it chooses a small set of
pictures that covers the required views. If the office rejects one, it sends a larger or another
one. It ends by listing the claims that are ready and what the others lack.

## Try it

These commands make up three claims, start a stand-in office and send the claims to it.

    stet build -o tmp/wholeclaims
    python3 demo/storm.py tmp/storm 3
    python3 demo/office.py tmp/received 8471 8472 &
    sleep 2  # Give the office time to start listening.
    PHONE_URL=http://127.0.0.1:8471 SATELLITE_URL=http://127.0.0.1:8472 \
      tmp/wholeclaims send tmp/storm --allowance 3MB --battery 40m
    kill $!

While it runs, `send` tells of each rejection and each ready claim on standard error. Then it prints
this report. The number of bytes varies with how the two links shared the work.

    Ready for review: 2
      H-001
      H-002
    Not ready: 1
      H-003 lacks
        meter/serial at quality 800: H-003/meter-blurry-small.jpg was rejected as unusable; H-003/meter-blurry-medium.jpg is ruled out by the rejection of another size; H-003/meter-blurry-full.jpg is ruled out by the rejection of another size
    Satellite bytes used: 793,131 of 3,000,000

`send` can be stopped, or lose power, at any time. Run it again and it goes on.

## The folder

The folder holds the pictures and a `claims.json` like this one.

    {"claims": [{
      "id": "H-001",
      "urgent": true,
      "needs": {"roof/overview": 800, "gutters/close-up": 1600},
      "photos": [{
        "shows": ["roof/overview", "gutters/close-up"],
        "sizes": [{"file": "H-001/7-small.jpg", "quality": 800},
                  {"file": "H-001/7.jpg", "quality": 4000}]
      }]
    }]}

`needs` gives the lowest quality for each view. A quality is a whole number on any scale where more
is better, such as the pixels along the long edge. The program never judges or shrinks a picture
itself. A photograph that isn't needed is optional, and `urgent` is false if it's left out.

The program keeps the office's answers and the satellite's meter in `upload-state/` there. Removing
that starts the allowance again.

## The commands

`send FOLDER` uploads the claims. Urgent ones go first, and then the one with the fewest bytes left,
which is called the nearest. Claims that can't be completed follow, and optional pictures go last.
Both of those wait for the phone.

| Setting | Meaning |
|-|-|
| `PHONE_URL`, `SATELLITE_URL` | These are the office's addresses over each link. Set either or both. |
| `OFFICE_TOKEN` | This is a bearer token, if the office wants one. It needs https, except on this machine. |
| `--allowance 20MB` | All runs on this folder may use this many satellite bytes together, in both directions. |
| `--battery 40m` | The run stops and reports after this long. Ctrl-C also stops it. |
| `--timeout 60s` | A piece is tried again if its link is silent for this long. |

While the phone is getting answers, the satellite helps it with the nearest claim. Otherwise the
satellite is *alone*, and only spends on claims that the allowance can finish. A failing link is
tried again, and a picture or a claim that can't get through gives way to the others. NOTES.md has
the exact rules.

`status FOLDER` prints the same report, and sends nothing.

`plan FOLDER [--allowance BYTES]` shows what `send` would do by satellite alone. It lists the claims
that it would send and those beyond the allowance, with the bytes that each has left. It also gives
the views to go back for, and the least allowance that would do. It needs no URL, and works during a
`send`. Before the example's `send`, `tmp/wholeclaims plan tmp/storm --allowance 3MB` prints this.

    Ready for review: 0
    To send: 2
      H-001: 530,683 bytes
      H-002: 592,207 bytes
    Beyond the allowance: 1
      H-003: 1,413,312 bytes
    Can't be completed: 0
    Allowance for all: 4MB

`resend FOLDER CLAIM` is for a claim whose pictures the office has lost. It prints what that claim
now lacks, and the next `send` takes it from the beginning. It sends nothing and needs no URL. The
office's rejections still stand, so change a rejected file's date to have it judged again.

| Exit code | Meaning |
|-|-|
| 0 | Every claim is ready. For `plan` each is ready or to be sent, and for `resend` the claim was started again. |
| 1 | Some claim isn't. |
| 2 | The settings or the folder have a mistake, or `resend` was refused. |
| 3 | The output couldn't be printed. A `resend` has still happened. |

## The office

Each file is sent in pieces of 64 KiB, which may come in any order, by either link, or twice.

    PUT /pictures/SHA256?claim=ID&name=FILE&views=JSON_LIST&size=FILE_SIZE&offset=N

The office responds with 200 and `{"picture": "SHA256", "status": "stored"}`. Once it has the whole
file and the hash matches, it answers every piece with its verdict for that claim and those views
instead: `accepted`, `too_small` or `unusable`. demo/office.py is a small one.

## Limits

**The office and the links**
- The laptop's routes choose the link, so route each address over its own link alone. If the phone's
  address can fall back to the satellite, those bytes aren't counted.
- The office must read a whole piece before it answers, or the verdict may be lost. A rejection that
  a person makes later isn't heard.
- If a piece takes longer than `--timeout` to be answered, nothing gets through, and the allowance
  is still spent.
- A 401 or a 403 for one picture gives its link up for the run, and a Retry-After holds the whole
  link.
- With one wrong URL and another link that never recovers, a run lasts until the battery limit.

**The folder**
- Copying the folder without its dates forgets the verdicts on its files. Changing a photograph's
  `shows` forgets that photograph's.
- List a retaken photograph as a new one, or an old size's rejection may rule it out.
- `plan` and `status` don't notice a file that the user may not read.
- `send`'s report doesn't notice a file that's rewritten after its acceptance in that run, though
  `status` does.
- On a failing disk, a `resend` that couldn't be saved may have happened anyway, and its message
  says so. After an earlier failed write there, a power cut may undo one that succeeded.
- A release from before `resend` would still call a restarted claim ready.

**The allowance**
- Its last 570 to 680 KB are kept for a long reply, so a smaller allowance sends nothing.
- Set it a megabyte below any hard cap, and more on a link that loses many packets. The meter misses
  packets that the system sends again, bytes after a reply's stated end, and up to 4 KiB of interim
  (1xx) replies, all of which can add up at every try. It also misses whatever a long reply has
  beyond 512 KiB of excess, and all of that excess if the program is killed or its disk fails just
  then.
- An hour of errors uses at most 3 MB, or up to 14 MB if they're long, garbled or large chunked
  pages.
- `plan`, and the satellite when it's alone, assume that nothing is lost, refused or rejected, that
  replies are under 1 KB and not in chunks, and that one connection stays open. Otherwise a claim
  may be left partly sent. The program itself reconnects after a pause of over a second, or four if
  the office sends a Keep-Alive timeout.

**Pictures that keep failing, and claims that are refused**
- A 502, a timeout or a drop doesn't show whether the picture or the link is at fault. Seven in a
  row at a good picture can set it aside, as can an outage that lifts only briefly. A larger size
  may then be sent, or the picture left for the next run. In simulated runs of ten claims that drop
  30% of tries, about one in a hundred set a picture aside, and all finished. With 50%, about one in
  ten did, and at most one in a hundred ended early.
- A bad picture is never set aside unless another is answered on that link while it's failing. It's
  retried until the battery or the allowance ends, and optional pictures wait behind it.
- A picture's first three tries by satellite may put another claim out of reach. So may its later
  ones, if their reply is longer than any before, if the satellite is helping the phone, or if that
  claim has had no piece answered yet or depends on a failing picture itself. With little to spare,
  they can also use up what its own larger size needs.
- A claim that the office refuses holds the others up for about a minute. By satellite, two such
  claims can hold them up for 24 minutes.

## What's proved

These hold for every input, of the calls that return. It isn't proved that the program never panics
or always ends. Here, a picture that's been set aside or can't be read counts as one that can't be
sent, and which pictures those are is only tested.

- **The report is honest.** A claim is printed as ready exactly when accepted pictures cover each of
  its views at sufficient quality, and any other is printed with exactly the views that it lacks.
  The exit code agrees, unless a signal ends the run. No claim or view that was parsed from
  claims.json is left out, and if that file has changed when a run ends, the report is made from it
  afresh.
- **Only the office accepts a picture.** That takes its 200 for the hash that was sent, or a saved
  acceptance of that claim, file, views, size and date from after the claim's latest `resend`. A
  file that's gone only keeps a verdict if it's still listed with the quality that it was sent with.
- **The meter never passes the allowance,** unless that was lowered below it. It starts from the
  saved total, and each try is paid for on disk before it's made. Just before that, the program
  checks that the try fits, and would panic if it didn't.
- **Required pictures go before optional ones.** When the phone asks for a piece, it only gets an
  optional one if every view that can be covered has a picture that's accepted or wholly on its way.
  A picture is only required if a view would have none without it. The satellite is only given a
  piece for a lacking view of a claim that can be completed.
- **The nearest claim goes first,** of those that the link may take, in the order that NOTES.md
  gives for urgent and deferred claims. A link only leaves that order to get past a picture that it
  has counted three failures for, or whose retry is being withheld. Until some picture has a strike
  on a link, a 502, a timeout or a drop there sets none aside for the first time.
- **Alone, the satellite only spends on a claim that it can finish,** as the program reckons bytes.
  While the planned claims fit, it only takes another in turn if they'd still fit afterward.
- **The plan fits the allowance.** Its claims to send fit together, and none of those beyond it
  would fit with them. `plan` writes no file and uses no network.
- **A picture with a verdict isn't given out again,** unless `resend` has undone its acceptance. A
  rejection rules out only the sizes that NOTES.md says, and never an unchanged file with a saved
  acceptance. While there's a phone, the schedule isn't over until any replacement has been given
  out.
- **`resend` undoes only its own claim's answers,** and never a rejection. It uses no network, and
  prints nothing until it has added its line to the saved answers.

## What's only tested

- The meter's reckoning is above the real bytes. Scripts compare the two over real sockets.
- The chosen pictures have the fewest bytes. That search is exact for up to nine views, and bounded
  beyond.
- A whole run by satellite alone makes the plan's claims ready, in order.
- A picture, claim or link that can't get through stops no other claim, within the limits above.
  That takes in counting failures, strikes and refusals, telling whose fault they are, and choosing
  which retries to withhold.
- The two links never carry the same piece, and the schedule's budget keeps in step with the meter.
  Each link waits, asks again, gives up and stops when it should, and optional pictures do get sent.
- Settings, claims.json, files' sizes and dates, and the office's rejections are read correctly, and
  each request has the right bytes and names.
- Saved answers and the meter outlast kills, power cuts and disk faults, and `resend` happens wholly
  or not at all. A verdict that wasn't saved is asked for again.
- The lock keeps runs apart. The messages, the plan's text and least allowances, and the reason for
  each lacking view are right.

`stet prove` checks the proofs, and `stet test --scripts` runs the tests. Those that run whole
commands are in src/scenes/, with a file for each rule, and those on real sockets are in test/.
slow/refusals.py takes nine minutes, so it's run by hand.
