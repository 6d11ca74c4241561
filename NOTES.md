# Notes

## Rules that must always hold
1. A claim is called ready only when pictures that the office has acknowledged cover every required
   view at sufficient quality. Those from before the claim's latest `resend` don't count. The
   closing report goes by what claims.json requires when the run ends.
2. Satellite bytes never exceed the allowance, counting retries, runs that were killed and claims
   that were started again.
3. An optional picture never takes a connection that a sendable required picture could use.
4. Whole claims go first: the nearest is finished before the others, so the phone carries nothing
   else while an urgent claim that can be completed has a required piece waiting. The exceptions are
   below: a link may pass over a failing picture or defer a refused claim, and the satellite, alone,
   skips claims that it can't finish and may withhold a retry.
5. When the office rejects a picture, a larger or another one is sent if there is one, and the
   rejected one isn't sent again, even after `resend`. A rejection never rules out an unchanged file
   whose latest verdict for that claim was acceptance.
6. Every claim that isn't ready is listed with exactly the views that it lacks.
7. A picture, claim or link that can't get through stops no other claim, except as README.md's
   limits say.
8. With no phone, the same allowance and README.md's assumptions true, `send` makes every claim that
   `plan` has under "To send" ready, in that order. It may finish others, but never in their place.
9. `plan` sends and writes nothing.
10. `resend` leaves every other claim exactly as it stood, even one that uses the same file.
11. If the power fails during `resend`, the claim is either as it was or wholly started again. Once
    the heading is printed, the change lasts.

## Other rules

### Choosing and ordering
- "Nearest" means first in this order: urgent claims that can be completed, others that can, urgent
  ones that can't, and the rest. Within each, the fewest bytes left goes first, with ties as listed.
  Changing `urgent` resends nothing.
- When a required picture is accepted, its claim's other pictures are only swapped for a set that
  has no more bytes, and counts for no more by satellite.
- `too_small` also rules out that photograph's sizes of no higher quality, and `unusable` all of
  them. A piece that's already on its way isn't called back, for that or for a required picture.
- An optional picture is the smallest size of a photograph that has no size required or accepted. If
  it's refused, it's left for the next run at once, which is neither a failure of the link nor a
  refusal of its claim. Its next size is tried, and it's still sent if a claim comes to need it.
- Optional pictures are left for a later run after ten failures in a row, or when only they remain
  and the phone still has over a minute to wait.

### The satellite
- It's alone unless the phone's latest finished try was answered, and a refusal isn't an answer.
  When it isn't alone, it works on the nearest claim even if the allowance won't finish it. But it
  keeps back enough for another claim's required piece while the phone is carrying that.
- Alone, it takes the nearest claim that the allowance can finish, counting a piece that the phone
  is carrying as its own to send. It only goes on from a claim whose last piece that is if the
  allowance can finish both, and otherwise waits.
- Rule 8 holds even against an urgent claim that a run's savings could buy. The plan stops binding
  after a loss by satellite, a rejection, a missing verdict, a refusal that counts, an unreadable
  file or an answer by phone, and while it doesn't fit.
- A try needs room for its worst case, and for 512 KiB of excess reply with its packets. The excess
  is what comes after 4 KiB of headers and 16 KiB of body, where the program hangs up.
- A try counts with a margin for headers, TLS and packets, and 13 KB for a new connection. One that
  broke off counts in full, and one that couldn't connect counts 1 to 17 KB.
- A long or chunked reply counts as the most that it could have been, within that room. For chunks
  that's 21 times the body and 16 KiB more. One that's garbled or breaks off counts as all of the
  room, unless its length is known. The satellite is retried while there's room.
- The first time that the allowance keeps it from a waiting piece, that's said on standard error. If
  it's alone, that's when it can finish no claim. It may still send later.
- Its URL and the token may have 2,048 bytes together, as that's what is counted.
- `plan` gives the least allowance in whole MB, for the urgent claims and for all. Earlier runs'
  bytes count against an allowance, and without one nothing is beyond it.

### Failures
- A refusal is a 500, or a 4xx other than 401, 403, 407, 408 and 429. A failure is any other try
  that sent a piece and got no answer. A try that couldn't connect says nothing about the picture.
- After any of those, a link waits for up to 30 s, or for the office's Retry-After. After satellite
  tries that sent a piece, the waits double from 1 s to five minutes, until an answer. A bad
  certificate gives the link up for the run.
- After three failures in a row at a picture, a link passes it over until its next answer, and tries
  what would be required without it. That answer gives the picture a strike and one more try, and
  five strikes set it aside. A piece that's stored out of turn may make its claim the nearest.
- If there's nothing else to try and all that's failing has a strike, each further failure is one
  too. Otherwise it's an outage, so the link wipes its strikes and starts again from the nearest
  claim. But alone, the satellite first waits for a piece that the phone is carrying, if it could
  try that. A struck picture that gets through wipes the strikes too.
- Once the satellite, alone, has had a piece of one claim answered while another's picture is
  failing, it withholds that picture's retry if one more failure could leave too little to finish
  the first claim, and something else can be sent. For this, a picture is failing from its third
  failure or refusal until the satellite has a piece of it answered, and a retry is reckoned as a
  drop or as its dearest failure so far. Nothing is kept for a claim that's out of reach anyway. A
  picture's retries only leave enough for its own claim if another claim's picture is failing too.
- A picture is also set aside after three refusals in a row that count, or after being sent twice
  with no verdict. It's left for the next run after nine such refusals, or a third sending.
- A picture that was set aside gets another chance when no other claim can be finished, and one more
  if a verdict has come since. For a failing or refused picture, a chance is three tries. It doesn't
  wait while all that a link could try is failing. Nor does it wait for deferred claims, unless its
  own is one, or for claims beyond the allowance, if the satellite is alone and could finish its
  own.

### Refusals
- A refusal doesn't count against its picture while the other link could carry the piece, and that
  link's latest try didn't go unanswered. For the satellite, that takes an allowance that can finish
  the claim.
- Nor does it count from a link that has had no piece answered in this run, while the other could
  carry the picture, however it's failing, and hasn't refused it since its claim's last answer. Such
  a refusal is doubted: after three, the link passes that picture over.
- After six refusals in a row for a claim, whether or not they count against its pictures, a link
  defers that claim, and names it and the status on standard error. Even if it's urgent, it then
  comes after the others that can be completed, and before those that can't. Deferred claims take
  one try each in turn. Each link counts for itself, and only an answer for that claim, on either
  link, ends the row.

### The folder
- A claim with no needs, a repeated claim, or a file that's listed twice in one claim is refused.
- A run sends what claims.json asked for when it began. If that file's bytes differ at the end, or
  it's gone, `send` says so, and then lists the claims and exits as `status` would.
- A file that's missing, empty, outside the folder or changed during the run is planned around.
- A file whose size, date or views have changed is a new picture, even if it had been rejected.
- A file that's removed or emptied goes by its latest verdict, as long as claims.json gives it the
  quality that it had when it was sent. Answers that were saved without a quality need their file.
  If `resend` has undone that verdict, the file is just missing, and no earlier rejection comes
  back.
- `resend` also undoes what was sent of a claim's partly sent, optional and removed pictures. It's
  refused, and changes no claim, if the folder is bad, no claim has exactly that id or the change
  can't be saved.
- A damaged meter stops `status`, `plan`, `resend` and a `send` that has the satellite. If the meter
  can't be saved, the satellite is given up. If answers can't be saved, sending goes on with a
  warning.
- Only one `send` runs on a folder at a time, and never beside a `resend`: whichever comes second is
  refused. Several `resend`s may run together.
