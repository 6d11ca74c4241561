# Reviews

## 2027-01-09, at cf4bb55

### What was tried
The built program, against a stand-in office over real sockets. All of this went as described:
- 300 random folders: the chosen bytes against an exact search, `plan` against `send` over three
  rising allowances, `resend` between those runs, and rejections over both links.
- Forty kills and signals during a run, torn ends of the journal, thirty `resend`s at once, other
  commands during a `send`, a file replaced while it's being sent, and a full output or error stream.
- Odd ids, file names and dates, symbolic links, a pipe as a picture, odd allowances, huge waits and
  Retry-After values, and a link of 600 bytes a second.
- 24,000 files, 1,000 claims, a claim with 300 views, and a 1 GB file. `plan` took under 2 s, and
  `send` at most 35 s.

Power cuts, files that the user may not read and a completed https upload weren't tried.

### Bug: a picture that can't get through leaves another claim unready by satellite
**Input.** Two claims each need `roof` at 800, and each has one picture: A has a.jpg (60,000 bytes)
and B has b.jpg (900,000 bytes). The office answers every piece of a.jpg with a 502, and takes b.jpg
as usual. With only `SATELLITE_URL` set, run `send FOLDER --allowance 2MB`. `plan` has both under
"To send".

**The right answer.** B is ready. Rule 7 in NOTES.md says that a picture that can't get through never
stops another claim from becoming ready, and the allowance isn't among its exceptions. There's enough
for B even after three failed tries at a.jpg: if those get a 500 instead, B ends ready.

**What it did.** It ended after 39 s with no claim ready, having made ten tries at a.jpg and sent
only two of b.jpg's fourteen pieces. The tries were a a a b a b a a a a a a.

    Ready for review: 0
    Not ready: 2
      A lacks
        roof at quality 800: a.jpg kept failing while other pictures got through
      B lacks
        roof at quality 800: b.jpg has 768,928 bytes left to send
    Satellite bytes used: 959,642 of 2,000,000

No claim is ready either if a.jpg's connection is dropped instead, or with a 2,500,000-byte b.jpg and
`--allowance 4MB`. README.md's "may leave a claim partly sent" after a loss is about the plan's
promise, and B lost nothing here. With a 1,000,000-byte b.jpg and 2MB, B is never tried, but there
three failures already put it out of reach, so rule 7 may need that exception.

### For the owner to decide
README.md or NOTES.md allows each of these. Each was seen, and could hurt an adjuster.
1. **One picture's 403 stops every claim, in every run.** The link is given up at that picture, and
   the next run starts with it again. A filter that blocks one file is enough, and the message doesn't
   name the file. One picture's `Retry-After: 3600` also kept the other claim waiting until the
   battery limit.
2. **A phone that stalls can cost the whole allowance.** It answered one piece and then hung, with
   `--timeout 10s`. Meanwhile the satellite spent 1.3 MB of 2MB on an urgent 5 MB claim. None ended
   ready, though a 300 KB claim was waiting.
3. **`resend` can leave a ready claim impossible to complete.** p-small.jpg was accepted for the roof,
   and its larger size was later rejected as too small for the wall, which another photograph then
   covered. After `resend`, p-small.jpg "is ruled out", and the roof has no picture.
4. **`too_small` for one view loses another.** A photograph shows the roof (needed at 800) and a
   serial number (1600). Once its 1600 size is too small, its 800 size is never offered for the roof,
   so the claim stays unready though another photograph covers the serial number.
5. **The plan fails with an ordinary office that chunks its replies or closes each connection.** A
   2.8 MB claim was under "To send" at 4MB. `send` counted 0.95 MB or 1.4 MB, lost nothing, and
   stopped with nothing ready.
6. **Three minutes of 500s from the whole office end a small run.** With two claims of one picture
   each and no battery limit, it gave both up after 177 s, at six refusals each. NOTES.md speaks of
   nine. A 502 would have been waited out.
7. **One failing picture keeps back the optional ones.** If the smallest optional picture always gets
   a 502, each run spends two minutes on it and sends no other. If the last required one does, the
   run lasts until the battery limit and sends no optional picture.
8. **Copying the folder without its dates (`cp -R`) silently forgets every verdict.** Ready claims
   are unready, and rejected pictures are due to be sent again.
9. **The allowance can be passed without a word.** A gateway that added 100 KB after each reply sent
   and received 2.3 MB under `--allowance 2MB`, and the report said 1.2 MB.
10. **A satellite that can't connect still uses the allowance.** Failed TLS handshakes counted 274 KB
    in five minutes, with no piece sent. That's over 3 MB an hour.

## 2027-01-09, second review, at acf4817

### What was tried
The built program over real sockets, where the first review didn't look. All of this went as described:
- Uploads by https, with connections closed, reset or hung at each stage, TLS alerts and a sign-in
  page in place of the handshake. The meter stayed above the bytes that crossed.
- Redirects, proxy settings, a URL with a path and a query, replies without a length, `nohup`, a
  suspended run, and Ctrl-C or the battery during a hung try.
- Repeated keys, a byte-order mark and odd numbers in claims.json, a read-only folder, one folder
  inside another, and upload-state removed during a run.
- Forty claims of 60 views and 900 files each, which `plan` did in 3 s. With 18 views, the chosen set
  was the smallest in 23 of 25 folders, and at most 5% over.

I also ran 1,500 simulated folders in which each picture fails in its own way on each link. Four left
a claim unready that could have been sent. One of those led to bug 2, and the others are point 7.
Power cuts and failing name lookups weren't tried.

### Bug 1: one claim that the office refuses uses up the battery for all the others
**Input.** Run `python3 demo/storm.py FOLDER 5`, and mark H-001 urgent. The office answers every piece
of H-001 with a 404, as it might for a mistyped id, and takes the rest as usual. With only
`SATELLITE_URL` set, run `send FOLDER --allowance 40MB --battery 40m`.

**The right answer.** The other four claims are ready, by rule 7. Without the 404s all five take under
a second and 5.1 MB. NOTES.md says that each refusal costs a wait, but makes no exception to rule 7
for it. Unlike the first review's bug, this has allowance to spare.

**What it did.** It made 16 tries in 40 minutes, all at H-001's first view, and none at another claim.
It ended with `Ready for review: 0` and 1,320,744 bytes used. The report only gives bytes left to
send for H-001, and doesn't mention the 404s. By phone alone, the other four were first tried after
326 s, and with both links after 170 s.

### Bug 2: with one wrong URL, stalled pictures get a good claim given up
**Input.** Three claims, listed as A, C and B, each need `roof` at 800 and have one picture: a.jpg and
c.jpg of 10,000 bytes, and b.jpg of 50,000. `PHONE_URL` answers everything with a 404. By satellite,
a.jpg and c.jpg get no reply within the timeout, and b.jpg is taken as usual. Run
`send FOLDER --allowance 50MB --battery 9m`.

**The right answer.** B is ready, by rule 7. It's ready at once without A and C, and after 423 s with
no phone or with one that gets 502s.

**What it did.** In three runs of six, it ended by itself after 408 to 419 s, with battery and
allowance left. The satellite never tried b.jpg. In the other three, B became ready.

    Ready for review: 0
    Not ready: 3
      ...
      B lacks
        roof at quality 800: b.jpg was refused with HTTP status 404
    Satellite bytes used: 294,906 of 50,000,000

### Bug 3: a verdict that comes before the whole piece has gone is thrown away
**Input.** A and B both use a.jpg (60,000 bytes), and C has c.jpg (300,000). When the office already
has a file, it sends its usual 200 and `accepted` straight after the request's headers, with a length
and `connection: close`, and closes 0.3 s later without reading the body. The link is backed up: the
office's socket has a 2 KB receive buffer and 1,200-byte segments, and is read at 40 KB a second.

**The right answer.** All three are ready. README.md has the office answer every piece of such a file
with its verdict, and doesn't ask it to read the body first. They do end ready if it reads the body
after replying, or if the receive buffer has its usual size.

**What it did.** By phone, B was accepted ten times and ended with "a.jpg kept failing while other
pictures got through". By satellite with `--allowance 3MB`, where `plan` asks for 2MB, four such
replies took the meter to 2,766,471, and neither B nor C ended ready. Standard error said "a 200
response arrived before the whole request body was sent". No shared file is needed: if one verdict on
a.jpg is lost, its retries go the same way and A never becomes ready.

### For the owner to decide
README.md or NOTES.md allows each of these, or doesn't say. Each was seen, and could hurt an adjuster.
1. **Five seconds of 500s can cost the urgent claim.** With an urgent and an ordinary claim of 900 KB
   each and 2MB by satellite, the urgent one was set aside and the other got the allowance. In another
   run, the same five seconds had a 3 MB size sent in place of a 60 KB one.
2. **An edit to claims.json during `send` isn't noticed.** A view was added to A in mid-run. `send`
   listed A as ready and exited with 0, and `status` then said that A lacked it.
3. **A retaken photograph stays ruled out.** Its small size was `unusable`. The adjuster removed that
   file and replaced the large one. Neither `send` nor `resend` would offer the new file.
4. **One wrong URL turns a short outage into the end of the run.** The satellite got 404s, and the
   phone 502s for its first minute. After 31 s the only picture was given up as refused.
5. **`plan` and `status` don't notice a file that the user may not read.** `plan` had its claim under
   "To send" and exited with 0. Only `send` said that access was denied.
6. **A slow link behind a buffering gateway gets nowhere.** If a piece takes longer than `--timeout`
   to leave the gateway, the office gets the same piece at every try. That was seen at 8 KB a second
   with 3 s, so the default needs about 1.1 KB a second. Nothing suggests a longer timeout.
7. **A size that only the satellite could carry may never be offered to it.** The phone got 500s for
   it, and the claim's smaller pictures failed on both links. Those were retried for five hours. This
   was only seen in simulation.
8. **Adding a view to a photograph's `shows` undoes its acceptance.** If its file has been removed,
   that leaves a ready claim with no picture to send.
