# Reviews

## 2027-01-09, at cf4bb55

### What was tried
The built program, against a stand-in office over real sockets. All of this went as described:
- 300 random folders: the chosen bytes against an exact search, `plan` against `send` over three
  rising allowances, `resend` between those runs, and rejections over both links.
- Forty kills and signals during a run, torn ends of the journal, thirty `resend`s at once, other
  commands during a `send`, a file replaced while it's being sent, and a full output or error stream.
- Odd ids, file names and dates, symbolic links, a pipe as a picture, odd allowances, huge waits and
  Retry-After values, and a link of 600 bytes a second.
- 24,000 files, 1,000 claims, a claim with 300 views, and a 1 GB file. `plan` took under 2 s, and
  `send` at most 35 s.

Power cuts, files that the user may not read and a completed https upload weren't tried.

### Bug: a picture that can't get through leaves another claim unready by satellite
**Input.** Two claims each need `roof` at 800, and each has one picture: A has a.jpg (60,000 bytes)
and B has b.jpg (900,000 bytes). The office answers every piece of a.jpg with a 502, and takes b.jpg
as usual. With only `SATELLITE_URL` set, run `send FOLDER --allowance 2MB`. `plan` has both under
"To send".

**The right answer.** B is ready. Rule 7 in NOTES.md says that a picture that can't get through never
stops another claim from becoming ready, and the allowance isn't among its exceptions. There's enough
for B even after three failed tries at a.jpg: if those get a 500 instead, B ends ready.

**What it did.** It ended after 39 s with no claim ready, having made ten tries at a.jpg and sent
only two of b.jpg's fourteen pieces. The tries were a a a b a b a a a a a a.

    Ready for review: 0
    Not ready: 2
      A lacks
        roof at quality 800: a.jpg kept failing while other pictures got through
      B lacks
        roof at quality 800: b.jpg has 768,928 bytes left to send
    Satellite bytes used: 959,642 of 2,000,000

No claim is ready either if a.jpg's connection is dropped instead, or with a 2,500,000-byte b.jpg and
`--allowance 4MB`. README.md's "may leave a claim partly sent" after a loss is about the plan's
promise, and B lost nothing here. With a 1,000,000-byte b.jpg and 2MB, B is never tried, but there
three failures already put it out of reach, so rule 7 may need that exception.

### For the owner to decide
README.md or NOTES.md allows each of these. Each was seen, and could hurt an adjuster.
1. **One picture's 403 stops every claim, in every run.** The link is given up at that picture, and
   the next run starts with it again. A filter that blocks one file is enough, and the message doesn't
   name the file. One picture's `Retry-After: 3600` also kept the other claim waiting until the
   battery limit.
2. **A phone that stalls can cost the whole allowance.** It answered one piece and then hung, with
   `--timeout 10s`. Meanwhile the satellite spent 1.3 MB of 2MB on an urgent 5 MB claim. None ended
   ready, though a 300 KB claim was waiting.
3. **`resend` can leave a ready claim impossible to complete.** p-small.jpg was accepted for the roof,
   and its larger size was later rejected as too small for the wall, which another photograph then
   covered. After `resend`, p-small.jpg "is ruled out", and the roof has no picture.
4. **`too_small` for one view loses another.** A photograph shows the roof (needed at 800) and a
   serial number (1600). Once its 1600 size is too small, its 800 size is never offered for the roof,
   so the claim stays unready though another photograph covers the serial number.
5. **The plan fails with an ordinary office that chunks its replies or closes each connection.** A
   2.8 MB claim was under "To send" at 4MB. `send` counted 0.95 MB or 1.4 MB, lost nothing, and
   stopped with nothing ready.
6. **Three minutes of 500s from the whole office end a small run.** With two claims of one picture
   each and no battery limit, it gave both up after 177 s, at six refusals each. NOTES.md speaks of
   nine. A 502 would have been waited out.
7. **One failing picture keeps back the optional ones.** If the smallest optional picture always gets
   a 502, each run spends two minutes on it and sends no other. If the last required one does, the
   run lasts until the battery limit and sends no optional picture.
8. **Copying the folder without its dates (`cp -R`) silently forgets every verdict.** Ready claims
   are unready, and rejected pictures are due to be sent again.
9. **The allowance can be passed without a word.** A gateway that added 100 KB after each reply sent
   and received 2.3 MB under `--allowance 2MB`, and the report said 1.2 MB.
10. **A satellite that can't connect still uses the allowance.** Failed TLS handshakes counted 274 KB
    in five minutes, with no piece sent. That's over 3 MB an hour.
