# Send Whole Claims First

`wholeclaims` uploads an adjuster's storm photographs over a weak phone link and a metered satellite
link at once. For each claim it chooses a small set of pictures that covers the required views, and
it sends urgent claims first, and then the one that's nearest to complete. When the office rejects a
picture, it sends a larger or another one. It ends by listing the claims that are ready and what the
others lack.

## Try it

    stet build -o tmp/wholeclaims
    python3 demo/storm.py tmp/storm 5
    tmp/wholeclaims plan tmp/storm --allowance 2MB
    python3 demo/office.py tmp/received 8471 8472 &
    PHONE_URL=http://127.0.0.1:8471 SATELLITE_URL=http://127.0.0.1:8472 \
      tmp/wholeclaims send tmp/storm --allowance 2MB --battery 40m
    tmp/wholeclaims status tmp/storm
    kill $!

`send` can be stopped, or lose power, at any time: run it again and it goes on. `status` prints the
same report and sends nothing. Both exit with 0 if every claim is ready, 1 if some aren't, 2 for a
mistake in the settings or the folder, and 3 if the report couldn't be printed.

A run sends what claims.json asked for when it began. If that file differs when the run ends, `send`
says so on standard error, and lists the claims and exits as `status` then would.

| Setting | Meaning |
|-|-|
| `PHONE_URL`, `SATELLITE_URL` | The office's address over each link. Set either or both. |
| `OFFICE_TOKEN` | A bearer token, if the office wants one. It needs https, except on this machine. |
| `--allowance 20MB` | The satellite bytes that all runs on this folder may use together. The last 570 to 680 KB are kept for a long reply. |
| `--battery 40m` | Stop and report after this long. Ctrl-C also does. |
| `--timeout 60s` | How long a link may be silent before its piece is tried again. |

**The laptop's routes choose the link.** Give the office an address for each link, and route each
over its own link alone. If the phone's address can fall back to the satellite, those bytes aren't
counted.

## The folder

It holds the pictures and a `claims.json`. `needs` gives the lowest quality for each view of each
damaged area, on any scale where more is better, such as the pixels along the long edge. A
photograph that isn't needed is optional, and goes last.

    {"claims": [{
      "id": "H-001",
      "urgent": true,
      "needs": {"roof/overview": 800, "gutters/close-up": 1600},
      "photos": [{
        "shows": ["roof/overview", "gutters/close-up"],
        "sizes": [{"file": "H-001/7-small.jpg", "quality": 800},
                  {"file": "H-001/7.jpg", "quality": 4000}]
      }]
    }]}

`urgent` is true or false, and false if it's left out. Changing it resends nothing. Both links take
urgent claims that can be completed, then others that can, urgent ones that can't, the rest, and
optional pictures. Within each group, the claim with the fewest bytes left goes first, with ties as
listed. The first in that order is called the nearest below, unless its link has deferred it.

The program keeps the office's answers and the satellite's meter in `upload-state/` there. Removing
that starts the allowance again.

## What an allowance buys

While the phone's latest try was answered, the satellite helps it with the nearest claim. Otherwise
it's alone. It then takes the nearest claim that the rest of the allowance can finish, and spends
nothing on the others. If it can finish none, it says that it's held back.

`plan FOLDER [--allowance BYTES]` shows what `send` would do by satellite alone. It sends and writes
nothing, needs no URL, and works during a `send`.

    Ready for review: 1
    To send: 2
      B (urgent): 412,000 bytes
      A: 90,000 bytes
    Beyond the allowance: 1
      D: 5,200,000 bytes
    Can't be completed: 1
      C
        meter at quality 800: no photograph shows it
    Allowance for the urgent claims: 2MB
    Allowance for all: 8MB

The bytes are those left of each claim's required pictures. "Can't be completed" has the views to go
back for. The last two lines give the least `--allowance`, in whole MB, that leaves none of those
claims beyond it. Earlier runs' bytes count against an allowance, and without one nothing is beyond
it. `plan` exits with 0 if every claim is ready or under "To send", and otherwise as `status` does.

"Can finish" is reckoned as the meter counts, from the pieces that aren't stored yet, with each try
still needing its room. **It assumes that:**
- Nothing is lost, refused or rejected.
- One connection stays open. Each further one counts 13 KB, and the program itself reconnects if it
  has paused for over a second between pieces, or four if the office sends a Keep-Alive timeout.
- Replies are plain: not in chunks, and under 1 KB with their headers.

If those hold and there's no phone, `send` with the same allowance makes the claims under "To send"
ready, in that order. If it proves cheaper it may finish others, but only with what those don't
need. After a loss or a rejection it goes by what's left, and may leave a claim partly sent.

## Sending one claim again

If the office loses a claim's pictures, `resend FOLDER CLAIM` starts that claim afresh. Nothing that
was sent for it counts as delivered any more, so `status`, `plan` and the next `send` take it from
the beginning, with its partly sent, optional and removed pictures. It sends nothing, needs no URL,
and prints how the claim now stands:

    Starting again:
      B (urgent) lacks
        roof at quality 800: b.jpg has 9 bytes left to send

Other claims stay as they are. **The office's rejections still stand,** and the satellite's bytes
stay spent. But a rejection doesn't rule out another size that the office had accepted for that claim,
if that file is unchanged. To have a rejected file judged again, change its date.

It exits with 0, or with 3 if it started the claim again but couldn't print. It exits with 2, and
changes no claim, if the folder is bad, a `send` is running on it, no claim has exactly that id or
the change can't be saved. If a failing disk won't undo the change either, the message says so.

The change is a line that's added to `upload-state/answers.jsonl`, and is synced before anything is
printed. If the disk failed an earlier sync of that file, and that write was never undone, a power
cut may still lose it. Releases without `resend` skip that line, and would call the claim ready.

## The office

Each file is sent in pieces of 64 KiB, which may come in any order, by either link, or twice:

    PUT /pictures/SHA256?claim=ID&name=FILE&views=JSON_LIST&size=FILE_SIZE&offset=N

The office responds with 200 and `{"picture": "SHA256", "status": "stored"}`. Once it has the whole
file and the hash matches, it answers every piece with its verdict for that claim and those views
instead: `accepted`, `too_small` or `unusable`. demo/office.py is a small one.

## A picture that keeps failing

A 502, a timeout or a drop looks the same whether the picture or the link is at fault. After three
in a row at one picture, a link tries what would be required without it. The picture gets a strike
each time that the link then has another answered, and one more try. **Five strikes set it aside.**
If there's nothing else to try and all that's failing already has a strike, each further failure is
one too. Otherwise it's an outage, which wipes the strikes, as does a struck picture getting through.

This is a guess, and it can be wrong both ways:
- Seven drops in a row at a good picture, with an answer for another among them, can set it aside.
  So can an outage that lifts just long enough for the last other picture. A larger size may then be
  sent, and three more failures can leave it for the next run. In simulated runs of ten claims with
  30% of tries dropped, one run in a hundred set a picture aside, and all finished. With 50%, about
  one in ten set one aside, and at most one in a hundred ended early.
- A bad picture is never set aside if no other is answered on that link while it's failing. Then
  it and any others that haven't had their five strikes are retried as in an outage.

By satellite, each try uses the allowance. Once the satellite, alone, has passed over a failing
picture and had another claim's piece answered, it only retries that picture if another failure would
leave enough to finish that claim. Otherwise it finishes that claim first. If a retry gets through,
the picture has its place back. That has limits:
- **A picture's first three tries may still put another claim out of reach.** So may its later ones,
  for a claim that hasn't had a piece answered yet.
- "Enough" is reckoned with the assumptions under "What an allowance buys". A retry is reckoned as a
  drop, or as that picture's dearest failure so far, so its first long or garbled reply can take more.
- Nothing is kept while the satellite is helping the phone, or for a claim that depends on a failing
  picture from which the satellite has gone on.

A 401 or a 403 for one picture gives its link up for the run, and a Retry-After holds the whole link.

## A claim that's refused

A refusal is a 500, or a 4xx other than 401, 403, 407, 408 and 429. After six in a row for one claim,
whichever its pictures, a link defers that claim: it first sends the others that it could finish,
even if that one is urgent. Standard error names the claim and the status. The claim is still tried
afterward, and an answer gives it its place back.

Each refusal costs a wait, which is about a minute for the first six. By satellite each also uses the
allowance, and the waits go on doubling until there's an answer, so a second refused claim can hold
the rest up for 23 minutes more.

A link that has had no piece answered in this run may just have the wrong URL. So its refusals don't
give a picture up while the other link could carry it and hasn't refused it too, even if that link is
failing for now. If it never recovers, the run lasts until the battery limit.

## What's proved

These hold for every input, of the calls that return. It isn't proved that the program never panics
or always ends. The numbers are those of the rules in NOTES.md.

Below, a picture that's been set aside or can't be read counts as one that can't be sent. So a claim
that depends on it can't be completed, and optional pictures may go ahead of it. Which pictures those
are is only tested.

**Ready, and lacking (1 and 6)**
- A claim counts as ready exactly when accepted pictures cover each of its views at sufficient
  quality, and its lacking views are exactly the others.
- A try's result is "accepted" only for the office's 200 that says so of the hash that was sent.
  During a run, only that result makes a picture accepted. A link reports and saves an answer only
  for the claim and the picture that it has just sent a piece of.
- A run starts with every claim, mark and view that was parsed from claims.json, and with no
  picture that isn't listed there with those views and that quality.
- The closing report is the run's own only if claims.json, read again after the upload, has the bytes
  that the run began with. Otherwise its claims are loaded afresh from that file.
- A picture only starts out accepted if answers.jsonl has an acceptance for that claim, file, views,
  size and date, from after the claim's latest `resend`. Reading a file's size and date, and so
  noticing that it has changed, is only tested.
- A file that can no longer be read only keeps a verdict if it was sent with the quality that
  claims.json gives it now.
- The printed report has exactly the ready claims as ready, and every other with exactly its lacking
  views. It marks exactly the urgent ones. The exit code after it is 0 if all are ready and 1 if not,
  or 3 if it couldn't be printed, unless a signal ends the run.

**The allowance (2)**, as the program reckons bytes
- A run's count starts from the total in satellite.json, or from 0 only if that file is missing.
  `send` reads it once, after locking the folder.
- Before each satellite try, the count plus the most that the try is reckoned to take is saved, and
  that total leaves room in the allowance for 512 KiB of excess reply. Afterward, what's saved is
  the count with the try's own added.
- Nothing else saves the meter. It's saved durably, never below the count so far, and in a form that
  reads back as the same number.
- Whatever is replied, the count never passes the allowance, unless that was lowered below it.
- A reply of unknown length counts as the whole 512 KiB of excess. One that was read to its end, or
  stated its length, counts any excess that it could have had, up to that much. The satellite is
  never given up because of what a try counted for.

**Required before optional (3)**, whenever a link asks for a piece. One that's waiting after a
failure doesn't ask, and that it asks again is only tested.
- Each view that can still be covered always has a picture that's accepted or required. A picture is
  only required if it can be sent, and some view would have none without it.
- While a required piece is waiting, the phone is given one, or one out of turn as below, unless it
  has been given up. It's otherwise only given an optional piece when every view that can be
  covered has a picture that's accepted or wholly on its way.
- The satellite is only given a required piece, or one out of turn. It's always for a lacking view
  of a claim that can be completed, and fits the budget: what's left of the allowance, less the room
  for a long reply.
- While it's helping the phone, the satellite only leaves such a claim waiting if the budget is too
  low for a piece of the nearest. It may first keep some of the budget back, but only while another
  claim's required piece is on its way.

**The nearest claim first (4)**
- A link goes in turn unless it's avoiding a picture that keeps failing. In turn, a required
  piece is from the nearest claim that has one waiting. For the satellite alone, that's among the
  claims that it may take, as below.
- In turn, the phone is given nothing else while an urgent claim that can be completed has a
  required piece waiting, unless it has counted six refusals for that claim.
- In turn, a link that has counted six for a claim is given none of it while it may take another
  that can be completed, has a piece waiting and has fewer. An answer ends the count on both links.
  Counting the refusals is only tested.
- A link only goes out of turn if it's avoiding the picture that's due: it's passing that over, or
  the satellite is withholding its retry. It's then given a piece for a lacking view, which would be
  required of the nearest claim without those pictures.
- It only passes over a picture for which it has counted three failures, and after an answer it
  passes none over.
- A withheld picture is only given out if nothing else can be, even if the phone drops its piece.
  Which retries are withheld is only tested.
- While no picture has a strike on a link, a 502, a timeout or a drop there gives none. Nor does it
  set anything aside, unless that picture has been set aside for failing before.
- A refusal that's been put down to the link sets nothing aside. Which those are is only tested.

**The satellite alone, and the plan (4, 8 and 9)**, as the program reckons a claim's tries
- After a try by phone, the satellite is alone exactly if that try wasn't answered. That it's alone
  before any such try, as when there's no phone, is only tested.
- Alone, it's only given a piece of a claim that the budget can finish. Out of turn, that's reckoned
  without the pictures that it's avoiding.
- While the rest of the planned claims fit the budget, it only takes another claim in turn if they'd
  still fit after all of that one. If no piece is on its way, it leaves no claim waiting that it may
  take by these two rules.
- If a claim's tries fit the budget, the next one can be made, and after a plain reply the rest
  still fit.
- The plan is worked out from the allowance less the meter and the room. Each claim that can be
  completed and isn't ready is either to send or beyond the allowance. Those to send fit together,
  and none of the others would fit with them. The exit code follows from that.
- `plan` writes no file and uses no network.

**Rejections (5)**, once the program has taken note of one. Recognizing it in the office's reply,
passing it on, and keeping its reason for a later run are only tested.
- No piece is given out of a picture that has a verdict, from this run or a saved one, or that a
  rejection has ruled out. The exception is an acceptance from before its claim was started again.
  A piece that's already on its way isn't called back.
- A rejection rules out only the sizes that NOTES.md says, so a replacement becomes required if
  there is one. While there's a phone, the schedule isn't over until that has been given out.
- It never rules out a file for which an acceptance was read from answers.jsonl, with that claim and
  the same views, size and date. That those from before a `resend` are read is only tested.

**Starting a claim again (10 and 11)**
- A saved answer stops counting exactly if it isn't a rejection, and a line below it starts its own
  claim again.
- Only `resend` adds such a line. It does so for the id that it was given, after locking the folder
  and finding that id in claims.json. It uses no network.
- It prints nothing until adding that line has succeeded. It then exits with 0, or with 3 if it
  couldn't print.

## What's checked as it runs

- That the piece which the schedule gives the satellite fits what's left of the allowance, with the
  room for a long reply. If one didn't, the program would panic before it sent anything.

## What's only tested

- That the reckoning is above the real bytes. It covers both directions, with margins for headers,
  TLS and packets. Scripts compare it with what crosses real sockets by http and https, with long
  and non-ASCII names, many views, the longest token, and a gateway's long, garbled and
  chunked pages.
- That the chosen set has the fewest bytes. The search is exact for up to nine views, and bounded
  beyond. Which size of an optional photograph is sent, and that it's sent at all.
- That a run by satellite alone makes the plan's claims ready in order (8), taken as a whole. It's
  compared with a model of the meter, and with forty claims over real sockets. So is adding up a
  claim's tries. The plan's order, its text and its least allowances are only tested too, as is when
  the plan stops binding.
- Parsing claims.json and the settings, such as which URL is the satellite's. Leaving none of the
  listed pictures out, telling which files can be read, and the report's reason for a lacking view.
- That a request has the right bytes, hash, claim and views.
- How the two links share one schedule: that they never carry the same piece, that the report shows
  the schedule as they left it, the satellite's budget and how much of it is kept back.
- That a picture, claim or link that can't get through stops no other claim (7), within the limits
  above. Tight allowances are tried against a model of the meter, and over real sockets. Which tries
  count as failures, counting them and the strikes, and that repeated outages set nothing aside.
- Retries and their waits, setting pictures aside and how often they're tried again, telling a
  link's refusals from a picture's, leaving optional pictures, giving a link up, stopping, and the
  lock. Saying that the allowance has held the satellite back, that a claim has been deferred or
  that claims.json has changed. slow/refusals.py tries refusals with the real waits, and is run by
  hand, in an empty folder with the built program's path in `PROGRAM`.
- That a verdict outlasts its file.
- That after `resend` the claim's pictures go from their first piece, and other claims stand exactly
  as they did (10). Its text, and that its line reads back. That it's all or nothing, lasts once it
  has printed (11) and is undone if it can't be saved, under simulated kills, power cuts and disk
  faults, and beside other commands.
- That a saved answer reads back as it was written, and that answers and the meter outlast a crash.
  Those are tested under simulated kills, power cuts, disk faults and lost replies. A verdict that
  wasn't saved is asked for again, so a rejected picture's piece can then be sent once more.

## Where the allowance can be passed

Set it a megabyte below any hard cap, and more on a link that loses many packets.

The report doesn't show any of these:
- Packets that the system sends again, bytes that a gateway sends after the stated end of its reply,
  and up to 4 KiB of interim (1xx) replies before it. These can add up at every try.
- A reply with more than 512 KiB of excess, beyond the 4 KiB of headers and 16 KiB of body that the
  program reads before it hangs up.
- The excess of a long reply, if the program is killed or its disk fails before that has been saved.
