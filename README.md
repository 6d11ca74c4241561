# Send Whole Claims First

`wholeclaims` uploads an adjuster's storm photographs over a weak phone link and a metered satellite
link at once. For each claim it chooses a small set of pictures that covers the required views, and
it sends the claim that's nearest to complete first. When the office rejects a picture, it sends a
larger or another one. It ends by listing the claims that are ready and what the others lack.

## Try it

    stet build -o tmp/wholeclaims
    python3 demo/storm.py tmp/storm 5
    python3 demo/office.py tmp/received 8471 8472 &
    PHONE_URL=http://127.0.0.1:8471 SATELLITE_URL=http://127.0.0.1:8472 \
      tmp/wholeclaims send tmp/storm --allowance 2MB --battery 40m
    tmp/wholeclaims status tmp/storm
    kill $!

`send` can be stopped, or lose power, at any time: run it again and it goes on. `status` prints the
same report and sends nothing. Both exit with 0 if every claim is ready, 1 if some aren't, 2 for a
mistake in the settings or the folder, and 3 if the report couldn't be printed.

| Setting | Meaning |
|-|-|
| `PHONE_URL`, `SATELLITE_URL` | The office's address over each link. Set either or both. |
| `OFFICE_TOKEN` | A bearer token, if the office wants one. It needs https, except on this machine. |
| `--allowance 20MB` | The satellite bytes that all runs on this folder may use together. |
| `--battery 40m` | Stop and report after this long. Ctrl-C also does. |
| `--timeout 60s` | How long a link may be silent before its piece is tried again. |

**The laptop's routes choose the link.** Give the office an address for each link, and route each
over its own link alone. If the phone's address can fall back to the satellite, those bytes aren't
counted.

## The folder

It holds the pictures and a `claims.json`. `needs` gives the lowest quality for each view of each
damaged area, on any scale where more is better, such as the pixels along the long edge. A
photograph that isn't needed is optional, and goes last.

    {"claims": [{
      "id": "H-001",
      "needs": {"roof/overview": 800, "gutters/close-up": 1600},
      "photos": [{
        "shows": ["roof/overview", "gutters/close-up"],
        "sizes": [{"file": "H-001/7-small.jpg", "quality": 800},
                  {"file": "H-001/7.jpg", "quality": 4000}]
      }]
    }]}

The program keeps the office's answers and the satellite's meter in `upload-state/` there. Removing
that starts the allowance again.

## The office

Each file is sent in pieces of 64 KiB, which may come in any order, by either link, or twice:

    PUT /pictures/SHA256?claim=ID&name=FILE&views=JSON_LIST&size=FILE_SIZE&offset=N

The office responds with 200 and `{"picture": "SHA256", "status": "stored"}`. Once it has the whole
file and the hash matches, it answers every piece with its verdict for that claim and those views
instead: `accepted`, `too_small` or `unusable`. demo/office.py is a small one.

## What's proved

- A claim counts as ready exactly when accepted pictures cover each of its views at sufficient
  quality, and its lacking views are exactly the others. A try's result is "accepted" only for the
  office's 200 that says so of that file's hash, and only that result makes a picture accepted.
- The printed report lists exactly the ready claims as ready, and every other with exactly its
  lacking views. The exit code that follows it is 0 if all are ready and 1 if not, or 3 if it
  couldn't be printed. (A run that's stopped by a signal ends by that signal.)
- An answer is only applied to the picture that the link has just sent a piece of, and saved under
  that picture's claim, file, views, size and date.
- A run starts with the claims and views of claims.json, and with no picture that isn't listed there
  with those views and that quality. A picture only starts out accepted if the saved answers have an
  accepted line for that claim, file, views, size and date. One with a saved verdict isn't sent again.
- Each view that can still be covered always has a picture that's accepted or required. A picture
  is only required if it can be sent, and some view would have none without it.
- A link is given an optional piece only when no required piece is waiting, and every view that can
  be covered has a picture that's accepted or wholly on its way. The satellite is never given one.
- On either link, a required piece is from the nearest claim that has one waiting: one that can be
  completed if there is any, and then the one whose required pictures have the fewest bytes left.
- The satellite is only given a piece for a view that's lacking, of a claim that can be completed,
  and within its budget. It's given one whenever the budget covers a nearest piece's reckoned most,
  plus what's kept back while another claim's required piece is on its way.
- No piece is given out of a picture that has a verdict or is ruled out by a rejection. A rejection
  rules out no other pictures than those that NOTES.md lists, so a replacement becomes required if
  there is one. While there's a phone, the schedule isn't over until that has been given out.
- The meter starts from the total in its file, or from 0 if there's no such file, and is read once,
  after the folder is locked. Only a satellite try saves it, durably, never below the total so far,
  and in a form that reads back as the same number.
- Before each satellite try, the most that it's reckoned to take is saved to the meter, and the
  total is within the allowance. Afterward it's only set to the try's count. (That the
  schedule only offers a piece that fits is checked on every call.)

## What's only tested

- That the reckoning is above the real bytes. It covers both directions, with margins for headers,
  TLS and packets. Scripts compare it with what crosses real sockets by http and https, with long
  and non-ASCII names, many views, the longest token and a gateway's error pages. It can't see
  packets that the system sends again, the framing of a long page in very small chunks, or more than
  20 KiB of a reply that the HTTP client discards as broken. A reply that's too long (over 16 KiB,
  or 4 KiB of headers) is only counted afterward, so it can pass the allowance, once. So set the
  allowance a megabyte below any hard cap.
- That the chosen set is the smallest. The search is exact for up to nine views, and bounded beyond.
- Retries, stopping and the reason that the report gives for each lacking view.
- Carrying answers and the meter over to a later run
  in their files. Those are tested under simulated kills, power cuts, disk faults and lost replies.
