# Notes

## Open questions
SPEC.md is a brief, so these are decided for now, and the owner may want otherwise.

- **What does the office speak?** No protocol is given. This program defines a small one over HTTP,
  in which the office judges a picture as soon as it has all of it. A person's later rejection
  isn't heard.
- **What is quality?** A whole number that the adjuster gives each file and each required view, such
  as the pixels along the long edge. The program doesn't open pictures, or make smaller ones.
- **Which bytes does the satellite's provider bill?** The program counts both directions, with a
  margin for headers, TLS and packets. It can't see the packets that the system sends again.
- **May the satellite carry anything that won't make a claim ready?** No. Optional pictures, and
  those of a claim that can't be completed, wait for the phone.

## Rules that must always hold
1. A claim is called ready only when pictures that the office has acknowledged cover every required
   view at sufficient quality.
2. Satellite bytes never exceed the allowance, counting retries, and runs that were killed.
3. An optional picture never takes a connection that a sendable required picture could use.
4. Whole claims go first: the one that's nearest to complete is finished before the others.
5. When the office rejects a picture, a larger or another one is sent if there is one, and the
   rejected one isn't sent again.
6. Every claim that isn't ready is listed with exactly the views that it lacks.
