# Notes

## Open questions
SPEC.md is a brief, so these are decided for now, and the owner may want otherwise.

- **What does the office speak?** No protocol is given. This program defines a small one over HTTP,
  in which the office judges a picture as soon as it has all of it. A person's later rejection
  isn't heard.
- **What is quality?** A whole number that the adjuster gives each file and each required view, such
  as the pixels along the long edge. The program doesn't open pictures, or make smaller ones.
- **Which bytes does the satellite's provider bill?** The program counts both directions, with a
  margin for headers, TLS and packets. It can't see the packets that the system sends again.
- **Does the office answer in chunks?** The HTTP client doesn't show their framing, so a chunked
  reply counts as 21 times its body and 16 KiB more, which is the most that it could have been. If
  the office's own answers are chunked, that adds about a quarter to each full piece.
- **Should a failing picture be given up when nothing else can be tried?** If it's the last one of a
  run, or the only one left in a later run, no other gets through while it fails. That looks like an
  outage, so it's retried until the battery limit or the allowance's end, and optional pictures wait
  behind it. The same goes for the last of a claim's sizes and photographs, if they all fail.
- **Should a 401 or a 403 for one picture end its link?** It's taken to be about the token, so it
  does. That's an exception to rule 7, as is a long Retry-After that only one picture gets.
- **Should the office's refusals slow a link down?** Those of required pictures count as its
  failures, in case the whole office is at fault. So each costs a wait, and by satellite two claims
  that are always refused can hold the rest up for 24 minutes.
- **Should costlier errors make the satellite wait longer?** Its waits stop at five minutes, which
  allows 20 tries in the first hour and 12 in each after. That's within 3 MB while a try counts for
  under 150 KB. With long, garbled or large chunked pages it counts for more, up to 14 MB.
- **Should a failing picture's retries leave enough for its own claim's larger size?** Only if another
  claim's picture is failing too. Otherwise a short outage could have the larger size take the rest
  of the allowance. So with little to spare, a bad small size can still cost its own claim.
- **May the satellite carry anything that won't make a claim ready?** No. Optional pictures, and
  those of a claim that can't be completed, wait for the phone.

## Rules that must always hold
1. A claim is called ready only when pictures that the office has acknowledged cover every required
   view at sufficient quality. Those from before the claim's latest `resend` don't count. The
   closing report goes by what claims.json requires when the run ends.
2. Satellite bytes never exceed the allowance, counting retries, and runs that were killed.
3. An optional picture never takes a connection that a sendable required picture could use.
4. Whole claims go first: the nearest is finished before the others, so the phone carries nothing
   else while an urgent claim that can be completed has a required piece waiting. But after three
   tries in a row at a picture get a 502 or the like, a timeout, a drop or a refusal that's doubted
   as below, a link may try what would be required without it, out of turn, until it gets an answer.
   After six refusals in a row for a claim, a link first sends the others that it could finish, even
   if that one is urgent. And unless the phone's latest try was answered, the satellite takes the
   nearest claim that the allowance can finish, and spends nothing on the others. It also stays out
   of turn while rule 7 withholds a retry.
5. When the office rejects a picture, a larger or another one is sent if there is one, and the
   rejected one isn't sent again, even after `resend`. A rejection never rules out an unchanged file
   whose latest verdict for that claim was acceptance.
6. Every claim that isn't ready is listed with exactly the views that it lacks.
7. A picture, claim or link that can't get through stops no other claim, except as README.md's
   limits say. So once the satellite, alone, has passed over a failing picture and had another
   claim's piece answered, that picture's retries leave enough to finish that claim.
8. With no phone, the same allowance and README.md's assumptions true, `send` makes every claim that
   `plan` has under "To send" ready, in that order. It may finish others, but never in their place.
9. `plan` sends and writes nothing.
10. `resend` leaves every other claim exactly as it stood, even one that uses the same file.
11. If the power fails during `resend`, the claim is either as it was or wholly started again. Once
    the heading is printed, the change lasts.

## Other rules
- "Nearest" means first in this order: urgent claims that can be completed, others that can, urgent
  ones that can't, and the rest. Within each, the fewest bytes left goes first, with ties as listed.
  A claim that the link has deferred comes after the others that can be completed.
  What can be covered of a claim that can't be completed is still sent before optional pictures.
- While the phone's latest try was answered, the satellite works on the nearest claim even if the
  allowance won't finish it, since the phone can do the rest.
- The satellite is alone before the phone's first answer, and after a refusal, which isn't an answer.
  A try that's still on its way doesn't count, so the one before it decides.
- What a run saves only buys a claim that the plan left out if all of "To send" still fits, even if
  that claim is urgent and comes first. That's rule 8. After a loss by satellite, a rejection, a
  missing verdict, a refusal that counts, an unreadable file or an answer by phone, the plan no
  longer binds. Nor does it while it doesn't fit.
- Alone, the satellite counts a piece that the phone is carrying as its own to send. It only goes on
  from a claim whose last piece that is if the allowance can finish both, and otherwise waits.
- When a required picture is accepted, its claim's other pictures are only swapped for a set that
  has no more bytes, and counts for no more by satellite.
- A satellite try needs room for its worst case, and for 512 KiB of excess reply with its packets.
  So 570 to 680 KB of the allowance goes unused, and a smaller allowance sends nothing. A try that
  broke off counts in full, and one that couldn't connect counts 1 to 17 KB.
- The first time that the allowance keeps the satellite from a waiting piece, that's said on
  standard error. If it's alone, that's when it can finish no claim. It may still send later.
- A long or chunked reply counts as the most that it could have been, within that room. One that's
  garbled or breaks off counts as all of the room, unless its length is known. The satellite is
  retried while there's room.
- A damaged meter stops the run. If the meter can't be saved, the satellite is given up. If answers
  can't be saved, sending goes on with a warning.
- With the satellite, its URL and the token may have 2,048 bytes together, as that's what is counted.
- An optional picture is the smallest size of a photograph that has no size required or accepted.
  One piece of it that's already on its way isn't broken off for a required picture.
- A refused optional picture is left for the next run at once, with no wait, and isn't a failure of
  the link. Its next size is tried, if it has one. It's still sent if a claim comes to need it.
- `too_small` also rules out that photograph's sizes of no higher quality, and `unusable` all of them.
- A failing link is tried again after waits that grow to 30 s, or after the office's Retry-After.
  After satellite tries that sent a piece, they double from 1 s to five minutes, until an answer. A
  401, a 403 or a bad certificate gives that link up for the run.
- Optional pictures are left for a later run after ten failures in a row, or when only they remain
  and the phone still has over a minute to wait.
- A picture is set aside after three responses in a row of 500 or a 4xx that could be its fault, or
  after being sent twice with no verdict. It gets another chance when no other claim can be
  finished. After nine refusals in a row, or a third sending, it's left for the next run. A refusal
  doesn't count while the other link could carry the piece, and its last try didn't fail. For the
  satellite, that takes an allowance that can finish the claim.
- Nor does a refusal count from a link that has had no piece answered in this run, while the other
  could carry the picture, however it's failing, and hasn't refused it since its claim's last answer.
  Such a refusal is doubted: after three, the link passes that picture over as it would after 502s.
- Each link counts a claim's six refusals for itself, with those that don't count against a picture
  but not those of optional ones. Only an answer for that claim, on either link, ends the row.
  Deferred claims take one try each in turn, and still go before those that can't be completed.
- "A 502 or the like" is any try that sent a piece and got neither an answer nor a refusal. One that
  couldn't connect says nothing about the picture. If all that a link could try has failed, it
  starts again from the nearest claim. But alone, the satellite first waits for a piece that the phone
  is carrying, if it could try that. A piece stored out of turn may make its claim the nearest.
- For rule 7's retries, a picture is failing from its third sent try with no answer, counting
  refusals, until the satellite has a piece of it answered. Nothing is kept for a claim that's out of
  reach anyway.
- A picture that was set aside for failing, as README.md describes, gets three more tries when no
  other claim can be finished, and three more if a verdict has come since. For this and for refused
  pictures, a claim can't be finished while all that a link could try is failing. Nor do they wait
  for claims that are beyond the allowance, if the satellite is alone and could finish their
  claim, or for deferred claims, unless their own is one.
- claims.json has changed if its bytes differ from those that the run began with, or it's gone. If it
  can't be read when the run ends, there's no report and the code is 2.
- A file that's missing, empty, outside the folder or changed during the run is planned around.
- A file whose size, date or views have changed is a new picture, even if it had been rejected. A
  verdict stands if the file is removed or emptied, as long as claims.json gives it the quality that
  it had when it was sent. Answers that were saved without a quality need their file.
- A removed file goes by its latest verdict. If `resend` has undone that, the file is just missing,
  and the rejection of an earlier file of that name doesn't come back.
- `resend` gives no satellite bytes back (rule 2). Like `status`, it refuses a folder whose meter is
  damaged.
- If the disk fails to save a `resend` and then refuses to undo it, the claim may have been started
  again all the same. It exits with 2, and says so.
- A claim with no needs, a repeated claim, or a file that's listed twice in one claim is refused.
- Only one `send` runs on a folder at a time, and never beside a `resend`: whichever comes second is
  refused. Several `resend`s may run together.
